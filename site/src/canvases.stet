// The chart's canvases, and when each is painted.
import browser
import ./arcs
import ./game
import ./motion
import ./paint { Pen, chart_height, chart_width, fresh_pen }
import ./paint_arcs
import ./paint_hook
import ./paint_scenery
import ./paint_sketch
import ./paint_valley
import ./study

const pixels_per_meter = 20.0

pub view Scenery() {
  <Canvas on.mount={await keep_painted(element, paint_scenery.draw)}/>
}

pub view Valley() {
  <Canvas
    id="valley"
    key={game.hunt.lake.number}
    on.mount={await keep_painted(element, pen => paint_valley.draw(pen, game.hunt.lake.scene))}
  />
}

// The arcs, the sketch, the misses and the buoys.
pub view Survey() {
  task paint_survey {
    restart on arcs.drawn_still,
      arcs.sketches,
      study.ping_index,
      game.hunt.log.size,
      game.hunt.casts

    await next_draw()
    canvas = document.get_element_by_id("arcs")?.as<HTMLCanvasElement>() else return
    await keep_painted(canvas, pen => {
      paint_arcs.draw_arcs(pen, arcs.drawn_still, study.ping_index)
      for drawing in arcs.sketches { paint_sketch.draw(pen, drawing) }
      paint_hook.draw_misses(pen, game.hunt.casts)
      paint_arcs.draw_buoys(pen, game.hunt.log, study.ping_index)
    })
  }

  <Canvas id="arcs" class.faded={game.is_over}/>
}

pub view Moving() {
  <Canvas id="moving" on.mount={await motion.animate(element)}/>
}

view Canvas(...canvas) {
  <canvas width={pixels_in(chart_width)} height={pixels_in(chart_height)} ...></canvas>
}

fn pixels_in(meters: F64) -> Int { (meters * pixels_per_meter).to_int_clamped() }

// Paints a canvas now, and again each time that the browser wipes it in a reset of its graphics.
fn keep_painted(canvas: HTMLCanvasElement, draw: fn(Pen)) {
  loop {
    draw(fresh_pen(canvas) else return)
    _ = await canvas.next_contextrestored()
  }
}
