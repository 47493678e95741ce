// The controls under the chart.
import ./game

pub view Controls() {
  <div class="controls">
    <label>
      <span>"Boat " <output>"{game.position} m"</output></span>
      <input
        type="range"
        aria-label="Boat"
        min="1"
        max="99"
        value={game.position}
        on.input={game.row_to(value)}
      />
    </label>
  </div>
}
