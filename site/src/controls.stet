// The controls under the chart.
import icons { Icon }
import ./game

pub view Controls() {
  <div class="controls">
    <label>
      <span>"Boat " <output>"{game.position} m"</output></span>
      <input
        type="range"
        aria-label="Boat"
        min="1"
        max="99"
        value={game.position}
        on.input={game.row_to(value)}
      />
    </label>
    <button class="primary" disabled={not game.can_ping} on.click={game.ping()}>
      <Icon name={icons.radio}/>"Ping"
    </button>
  </div>
}
