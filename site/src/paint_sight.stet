// The sight hangs under the boat, and picks out the ringing arcs that pass through it.
import browser
import math { tau }
import ./paint { Pen, halo, stroke_line }
import ./paint_arcs
import ./survey { Arc }
import ./voices { tint }

const radius = 1.1

pub fn draw(pen: Pen, x: F64, depth: F64, agreeing: [Arc]) {
  for arc in agreeing { paint_arcs.draw_arc(pen, arc, 0.85, 0.17) }
  if survey.agreement(agreeing).charted >= survey.convincing {
    halo(pen, x, depth, 4.0, tint(:metal), 0.6)
  }

  pen.set_line_dash([0.25, 0.7])
  stroke_line(pen, "rgb(255 255 255 / 0.4)", 0.1, [(x, 0.6), (x, depth - radius)])
  pen.set_line_dash(List<F64>())

  for (across, down) in [(1.0, 0.0), (-1.0, 0.0), (0.0, 1.0), (0.0, -1.0)] {
    tick = [radius, radius + 0.6].map(reach => (x + across * reach, depth + down * reach))
    stroke_line(pen, "#ffffff", 0.13, tick)
  }

  pen.begin_path()
  pen.arc(x, depth, radius, 0, tau)
  pen.stroke()
}
