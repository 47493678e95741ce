// The controls under the chart.
import icons { Icon }
import ./game
import ./helm
import ./keys
import ./moves
import ./playback
import ./sight { deepest_sight, shallowest_sight }
import ./wording

pub view Controls() {
  <div class="controls">
    <label>
      <span>
        "Boat " <output>"{helm.position} m along"</output>
        if game.hunt.ping_refusal(helm.position) == :done_here { <em>", pinged"</em> }
      </span>
      <input
        type="range"
        aria-label="Boat"
        min="1"
        max="99"
        disabled={playback.is_lowering}
        value={helm.position}
        on.keydown={keys.keep_arrows(event)}
        on.input={helm.row_to(value)}
      />
    </label>
    <label>
      <span>"Sight " <output>"{wording.length(helm.sight_depth)} down"</output></span>
      <input
        type="range"
        aria-label="Sight"
        aria-valuetext={wording.length(helm.sight_depth)}
        min={shallowest_sight}
        max={deepest_sight}
        step="10"
        value={Int(helm.sight_depth)}
        on.keydown={keys.keep_arrows(event)}
        on.input={helm.move_sight(value)}
      />
    </label>
    <button class="primary" disabled={not moves.can_ping} on.click={moves.ping()}>
      <Icon name={icons.radio}/>"Ping"
    </button>
    <button disabled={not moves.can_lower_hook} on.click={moves.lower_hook()}>
      <Icon name={icons.anchor}/>"Lower hook"
    </button>
  </div>
}
