// The chart is a stack of canvases, so that only what moves has to be painted on every frame.
import browser
import icons { Icon }
import ./arcs
import ./game
import ./helm
import ./misses { Misses }
import ./motion
import ./paint { Pen, chart_height, chart_width, fresh_pen, in_meters, sky_height }
import ./paint_arcs
import ./paint_hook
import ./paint_scenery
import ./paint_sketch
import ./paint_valley
import ./playback
import ./study
import ./verdicts

pub view Chart() {
  var is_dragging = false

  task paint_survey {
    restart on arcs.drawn_still,
      study.ping_index,
      game.hunt.log.size,
      game.hunt.casts,
      arcs.sketches

    canvas = await layer("arcs") else return
    await keep_painted(canvas, pen => {
      paint_arcs.draw_arcs(pen, arcs.drawn_still, study.ping_index)
      for drawing in arcs.sketches { paint_sketch.draw(pen, drawing) }
      paint_hook.draw_misses(pen, game.hunt.casts)
      paint_arcs.draw_buoys(pen, game.hunt.log, study.ping_index)
    })
  }

  <div
    class="chart"
    role="img"
    aria-label="A slice through the lake, with the boat {helm.position} m from the west shore"
    on.pointerdown={
      @is_dragging = event.button == 0
      if @is_dragging { steer(event) }
    }
    on.pointermove={if @is_dragging { steer(event) }}
    on.pointerup={@is_dragging = false}
    on.pointercancel={@is_dragging = false}
  >
    <canvas
      width="2000"
      height="1040"
      on.mount={await keep_painted(element, paint_scenery.draw)}
    ></canvas>
    if game.is_over {
      <canvas
        id="valley"
        key={game.hunt.lake.number}
        width="2000"
        height="1040"
        on.mount={await keep_painted(element, pen => paint_valley.draw(pen, game.hunt.lake.scene))}
      ></canvas>
    }
    <canvas id="arcs" class.faded={game.is_over} width="2000" height="1040"></canvas>
    <Misses/>
    <Marks/>
    <canvas
      id="moving"
      width="2000"
      height="1040"
      on.mount={await motion.animate(element)}
    ></canvas>
    <Rulers/>
    if game.hunt.log.is_empty() and game.hunt.casts.is_empty() and not playback.is_lowering {
      <Tale/>
    }
  </div>
}

view Tale() {
  <p class="tale">
    "When they flooded the valley, the church bell was left behind. " "On still nights, it answers."
  </p>
}

// These are markup, so that they stay legible when the chart is small.
view Rulers() {
  for x in 10..100 by 10 {
    <span class="across" style.left="{x}%">"{x}"</span>
  }
  for depth in 10..=40 by 10 {
    <span class="down" style.top="{percent_down(F64(depth))}%">"{depth} m"</span>
  }
}

// So are these.
view Marks() {
  for i, mark in game.hunt.marks key i {
    verdict = verdicts.on_mark(game.hunt, mark)
    <span
      class="mark"
      class.right={verdict == :right}
      class.wrong={verdict == :wrong}
      style.left="{mark.position}%"
      style.top="{percent_down(in_meters(mark.depth))}%"
    >
      match verdict {
        none => <Icon name={icons.diamond}/>
        some(:right) => <Icon name={icons.circle_check}/>
        some(:wrong) => <Icon name={icons.circle_x}/>
      }
    </span>
  }
}

fn percent_down(depth: F64) -> F64 { (depth + sky_height) * 100.0 / chart_height }

// One of the canvases, once it's on the page.
fn layer(id: Str) -> HTMLCanvasElement? {
  await next_draw()
  document.get_element_by_id(id)?.as<HTMLCanvasElement>()
}

// Paints a canvas now, and again each time that the browser wipes it in a reset of its graphics.
fn keep_painted(canvas: HTMLCanvasElement, draw: fn(Pen)) {
  loop {
    draw(fresh_pen(canvas) else return)
    _ = await canvas.next_contextrestored()
  }
}

// Pointing at the sky only rows the boat. Pointing into the water moves the sight there too.
fn steer(event: PointerEvent) {
  helm.row_to((event.x / event.width * chart_width).round().to_int_clamped())
  depth = event.y / event.height * chart_height - sky_height
  if depth > 1.0 {
    helm.move_sight(10 * (depth * 10.0).round().to_int_clamped())
  }
}
