// Echoes as they appear on the chart.
import browser
import math { pi }
import ./boat { Position, afloat }
import ./echoes { longest_range }
import ./paint { Pen, fill_shape, fine_point_in_meters, halo, in_meters, stroke_line }
import ./routes { Route }
import ./search { Ping }
import ./survey { Arc }
import ./voices { tint }

const grey = "160 165 170"

fn stroke_half_circle(pen: Pen, x: F64, radius: F64, color: Str, width: F64) {
  pen.stroke_style = color
  pen.line_width = width
  pen.line_cap = :butt
  pen.begin_path()
  pen.arc(x, 0, radius, 0, pi)
  pen.stroke()
  pen.line_cap = :round
}

pub fn draw_arc(pen: Pen, arc: Arc, opacity: F64, width: F64) {
  color = "rgb({if arc.is_set_aside { grey } else { tint(arc.blip.voice) }} / {opacity})"
  stroke_half_circle(pen, F64(arc.center), in_meters(arc.blip.range), color, width)
}

// The ping that's being studied stands out from the others. Loud arcs go on top of faint ones.
pub fn draw_arcs(pen: Pen, arcs: [Arc], studied: Int) {
  for arc in arcs.sorted_by(each_arc => each_arc.blip.loudness) {
    is_studied = arc.id.ping == studied
    draw_arc(pen, arc, opacity_of(arc, is_studied), if is_studied { 0.14 } else { 0.1 })
  }
}

fn opacity_of(arc: Arc, is_studied: Bool) -> F64 {
  loudness = F64(arc.blip.loudness) / 100.0
  resting = if arc.blip.voice == :metal { 0.2 + 0.5 * loudness } else { 0.26 * loudness }
  if is_studied { resting + 0.17 } else { resting }
}

pub fn draw_picked(pen: Pen, center: Int, range: Int) {
  pen.set_line_dash([0.9, 0.5])
  stroke_half_circle(pen, F64(center), in_meters(range), "#ffffff", 0.18)
  pen.set_line_dash(List<F64>())
}

// The path that an echo really took, from the boat and back.
pub fn draw_route(pen: Pen, position: Position, route: Route) {
  (start, bounces) =
    (fine_point_in_meters(afloat(position)), route.bounces().map(fine_point_in_meters))
  stroke_line(pen, "#fff3cf", 0.22, [start] + bounces + [start])
  for (x, y) in bounces { halo(pen, x, y, 1.8, "255 255 255", 1.0) }
}

// A ping's wave spreads from the boat, and leaves each arc behind as it passes.
pub fn draw_wave(pen: Pen, x: F64, radius: F64, arcs: [Arc]) {
  for arc in arcs {
    behind = radius - in_meters(arc.blip.range)
    if behind < 0.0 { continue }
    flash = (-behind / 6.0).exp()
    draw_arc(pen, arc, opacity_of(arc, true) + 0.6 * flash, 0.14 + 0.15 * flash)
  }

  strength = max(1.0 - radius / in_meters(longest_range), 0.0)
  stroke_half_circle(pen, x, radius, "rgb(200 240 255 / {0.16 * strength})", min(2.4, radius))
  stroke_half_circle(pen, x, radius, "rgb(230 250 255 / {strength})", 0.2)
}

// A small buoy shows where each ping was sent from.
pub fn draw_buoys(pen: Pen, log: [Ping], studied: Int) {
  for i, ping in log {
    x = F64(ping.position)
    pen.fill_style = if i == studied { "#ffffff" } else { "#ee8562" }
    fill_shape(pen, [(x - 0.35, 0.0), (x, -0.9), (x + 0.35, 0.0), (x, 0.3)])
  }
}
