// The hook, the crosses that its misses leave, and the bell.
import browser
import math { pi, tau }
import ./buildings { bell_height }
import ./hook { Cast }
import ./paint { Pen, fill_disc, halo, in_meters, stroke_line }
import ./voices { tint }

// A cross goes this many meters to each side of its hook, and as far up and down.
const cross_reach = 0.7

// The ends of a cross's two strokes, measured from its hook. The first lies over the second.
pub const cross_strokes = [
  ((-cross_reach, -cross_reach), (cross_reach, cross_reach)),
  ((cross_reach, -cross_reach), (-cross_reach, cross_reach)),
]

// The bell's middle is this many meters under its crown.
pub const crown_to_middle = in_meters(bell_height) / 2.0

// On a chart that's this many pixels wide, the bell is 14 across. Fewer hardly show its shape.
const narrowest_true_chart = 640.0
const greatest_magnification = 1.6

// A circle of this radius, in meters, holds the bell at its greatest magnification. The tips of its
// lip and their dark edge are then 2.6 m from its middle, and the rest is a margin.
pub const bell_clearance = 2.8

pub fn draw_hook(pen: Pen, x: F64, depth: F64) {
  stroke_line(pen, "#d9c39a", 0.12, [(x, 0.0), (x, max(depth - 1.4, 0.0))])
  stroke_line(pen, "#e6eef2", 0.2, [(x, depth - 1.4), (x, depth - 0.5)])
  for side in [-0.5, 0.5] {
    pen.begin_path()
    pen.arc(x + side, depth - 0.5, 0.5, 0, pi)
    pen.stroke()
  }
}

// A miss is still a sounding, so it stays on the chart in the color of what it struck.
pub fn draw_misses(pen: Pen, casts: [Cast]) {
  for cast in casts {
    if cast.has_bell { continue }
    (x, y) = (F64(cast.position), in_meters(cast.depth))
    stroke_line(pen, "rgb(217 195 154 / 0.35)", 0.1, [(x, 0.0), (x, y)])
    for (from, to) in reverse cross_strokes {
      ends = [(x + from.0, y + from.1), (x + to.0, y + to.1)]
      stroke_line(pen, "rgb({tint(cast.struck)})", 0.3, ends)
    }
  }
}

// How much to magnify a bell that's left on the bottom, so that it still has a shape on a phone.
pub fn magnification(chart_pixels: Int) -> F64 {
  (narrowest_true_chart / F64(chart_pixels)).clamp(1.0, greatest_magnification)
}

// The bell hangs from its crown, which is at x and y. It's magnified about its middle.
pub fn draw_bell(pen: Pen, x: F64, y: F64, swing: F64, size: F64 = 1.0) {
  halo(pen, x, y + crown_to_middle, 7.0, tint(:metal), 0.55)
  pen.save()
  pen.translate(x, y + crown_to_middle - size * crown_to_middle)
  pen.scale(size, size)
  pen.rotate(swing)
  pen.fill_style = "#8a5a1c"
  fill_disc(pen, swing, 2.05, 0.24)

  bronze = pen.create_linear_gradient(-1.1, 0, 1.1, 0)
  for (stop, color) in [(0.0, "#b9791f"), (0.35, "#ffe9a3"), (1.0, "#a36617")] {
    bronze.add_color_stop(stop, color)
  }

  pen.fill_style = bronze
  pen.begin_path()
  pen.move_to(-1.1, 2.0)
  pen.bezier_curve_to(-0.4, 1.3, -0.85, 0.25, 0, 0.25)
  pen.bezier_curve_to(0.85, 0.25, 0.4, 1.3, 1.1, 2.0)

  // A dark edge sets it off from its own glow.
  pen.stroke_style = "#1c1204"
  pen.line_width = 0.3
  pen.stroke()
  pen.fill()
  stroke_line(pen, "#ffe09a", 0.14, [(-1.08, 1.97), (1.08, 1.97)])
  pen.begin_path()
  pen.arc(0, 0.12, 0.17, 0, tau)
  pen.stroke()
  pen.restore()
}
