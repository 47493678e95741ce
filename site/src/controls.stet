// The controls under the chart.
import icons { Icon }
import ./game
import ./keys
import ./playback
import ./sight { deepest_sight, shallowest_sight }
import ./wording

pub view Controls() {
  <div class="controls">
    <label>
      <span>
        "Boat " <output>"{game.position} m along"</output>
        if game.hunt.ping_refusal(game.position) == :done_here { <em>", pinged"</em> }
      </span>
      <input
        type="range"
        aria-label="Boat"
        min="1"
        max="99"
        disabled={playback.is_lowering}
        value={game.position}
        on.keydown={keys.keep_arrows(event)}
        on.input={game.row_to(value)}
      />
    </label>
    <label>
      <span>"Sight " <output>"{wording.length(game.sight_depth)} down"</output></span>
      <input
        type="range"
        aria-label="Sight"
        aria-valuetext={wording.length(game.sight_depth)}
        min={shallowest_sight}
        max={deepest_sight}
        step="10"
        value={Int(game.sight_depth)}
        on.keydown={keys.keep_arrows(event)}
        on.input={game.move_sight(value)}
      />
    </label>
    <button class="primary" disabled={not game.can_ping} on.click={game.ping()}>
      <Icon name={icons.radio}/>"Ping"
    </button>
    <button disabled={not game.can_lower_hook} on.click={game.lower_hook()}>
      <Icon name={icons.anchor}/>"Lower hook"
    </button>
  </div>
}
