// The chart is a stack of canvases, so that only what moves has to be painted on every frame.
import browser
import ./game
import ./paint { chart_height, chart_width, fresh_pen, sky_height }
import ./paint_boat { Rowboat }
import ./paint_scenery

pub view Chart() {
  var is_dragging = false

  <div
    class="chart"
    role="img"
    aria-label="A slice through the lake, with the boat {game.position} m from the west shore"
    on.pointerdown={
      @is_dragging = event.button == 0
      if @is_dragging { steer(event) }
    }
    on.pointermove={if @is_dragging { steer(event) }}
    on.pointerup={@is_dragging = false}
    on.pointercancel={@is_dragging = false}
  >
    <canvas
      width="2000"
      height="1040"
      on.mount={paint_scenery.draw(fresh_pen(element) else return)}
    ></canvas>
    <canvas id="moving" width="2000" height="1040" on.mount={await animate(element)}></canvas>
    <Rulers/>
  </div>
}

// These are markup, so that they stay legible when the chart is small.
view Rulers() {
  for x in 10..100 by 10 {
    <span class="across" style.left="{x}%">"{x}"</span>
  }
  for depth in 10..=40 by 10 {
    <span class="down" style.top="{(F64(depth) + sky_height) * 100.0 / chart_height}%">
      "{depth} m"
    </span>
  }
}

fn steer(event: PointerEvent) {
  game.row_to((event.x / event.width * chart_width).round().to_int_clamped())
}

fn animate(canvas: HTMLCanvasElement) {
  var rowboat = Rowboat { x: F64(game.position) }
  var last_frame = await Window.next_frame()
  loop {
    now = await Window.next_frame()
    if Window.matches_media("(prefers-reduced-motion: reduce)") {
      rowboat.x = F64(game.position)
    } else {
      rowboat.glide(F64(game.position), (now - last_frame) / 1000.0)
    }

    last_frame = now
    pen = fresh_pen(canvas) else return
    rowboat.draw(pen)
  }
}
