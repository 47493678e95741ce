// The chart is a stack of layers, so that only what moves has to be painted on every frame.
import ./canvases { Moving, Scenery, Survey, Valley }
import ./game
import ./helm
import ./misses { Misses }
import ./overlays { Marks, Rulers, Tale }
import ./playback
import ./pointer

pub view Chart() {
  <div
    class="chart"
    role="img"
    aria-label="A slice through the lake, with the boat {helm.position} m from the west shore"
    on.pointerdown={pointer.press(event)}
    on.pointermove={pointer.drag(event)}
    on.pointerup={pointer.release()}
    on.pointercancel={pointer.release()}
  >
    <Scenery/>
    if game.is_over { <Valley/> }
    <Survey/>
    <Misses/>
    <Marks/>
    <Moving/>
    <Rulers/>
    if game.hunt.log.is_empty() and game.hunt.casts.is_empty() and not playback.is_lowering {
      <Tale/>
    }
  </div>
}
