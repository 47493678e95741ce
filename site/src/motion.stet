// Paints whatever moves on the chart, on every frame.
import browser
import ./arcs
import ./echoes { longest_range }
import ./game
import ./helm
import ./paint { Pen, fresh_pen, in_meters, point_in_meters }
import ./paint_arcs
import ./paint_boat { Rowboat }
import ./paint_hook
import ./paint_sight
import ./playback
import ./study

const hauling_time = 4s

// A raised bell hangs this many meters under the boat.
const hanging_depth = 2.6

pub fn animate(canvas: HTMLCanvasElement) {
  var rowboat = Rowboat { x: F64(helm.position) }
  var last_frame = await Window.next_frame()
  loop {
    now = await Window.next_frame()
    if prefers_stillness() {
      rowboat.x = F64(helm.position)
    } else {
      rowboat.glide(F64(helm.position), (now - last_frame) / 1000.0)
    }

    last_frame = now
    pen = fresh_pen(canvas) else return
    draw_ping(pen)
    draw_picked_echo(pen)
    draw_tackle(pen, rowboat)
    rowboat.draw(pen)
  }
}

fn prefers_stillness() -> Bool { Window.matches_media("(prefers-reduced-motion: reduce)") }

// How much of a movement to show, from 0 to 1. One that this tab never started is already over.
fn progress(started_at: MonotonicTime?, length: Duration) -> F64 {
  start = started_at else return 1.0
  if prefers_stillness() { return 1.0 }
  min(F64((Clock.monotonic() - start).ms()) / F64(length.ms()), 1.0)
}

// Goes from one number to another, starting and ending slowly.
fn ease(from: F64, to: F64, part: F64) -> F64 {
  from + (to - from) * part * part * (3.0 - 2.0 * part)
}

fn draw_ping(pen: Pen) {
  start = playback.pinged_at else return
  ping = game.hunt.log.last() else return
  radius = in_meters(longest_range) * progress(start, playback.ping_time)
  paint_arcs.draw_wave(pen, F64(ping.position), radius, arcs.drawn_by_wave)
}

fn draw_picked_echo(pen: Pen) {
  ping = study.ping else return
  echo = study.picked_echo else return
  paint_arcs.draw_picked(pen, ping.position, echo.blip.range)
  if game.is_over { paint_arcs.draw_route(pen, ping.position, echo.route) }
}

// Draws what hangs under the boat, which is the hook, the sight or the bell.
fn draw_tackle(pen: Pen, rowboat: Rowboat) {
  if playback.is_lowering {
    depth = in_meters(game.hunt.cast_from(helm.position).depth)
    lowered = progress(playback.lowered_at, playback.lowering_time)
    paint_hook.draw_hook(pen, rowboat.x, ease(0.5, depth, lowered))
    return
  }

  match game.hunt.outcome() {
    :searching =>
      paint_sight.draw(pen, F64(helm.position), in_meters(helm.sight_depth), arcs.at_sight)
    :raised => {
      rest = point_in_meters(game.hunt.lake.crown)
      hauled = progress(playback.hauled_at, hauling_time)
      (x, y) = (ease(rest.0, rowboat.x, hauled), ease(rest.1, hanging_depth, hauled))
      paint_hook.draw_bell(pen, x, y, 0.25 * hauled * (rowboat.swell * 2.4).sin())
      paint_hook.draw_hook(pen, x, y + 0.2)
    }
    :lost => {
      (x, y) = point_in_meters(game.hunt.lake.crown)
      paint_hook.draw_bell(pen, x, y, 0.0, size: paint_hook.magnification(pen.canvas.client_width))
    }
  }
}
