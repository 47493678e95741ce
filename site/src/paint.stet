// What all the painters share. They work in meters, with y = 0 at the surface.
import browser
import math { tau }
import ./geometry { FinePoint, Point, fineness, meter }

pub const chart_width = 100.0
pub const sky_height = 9.0
pub const water_depth = 43.0
pub const chart_height = sky_height + water_depth

pub type Pen = CanvasRenderingContext2D

pub fn in_meters(length: Int) -> F64 { F64(length) / F64(meter) }

pub fn point_in_meters(point: Point) -> (F64, F64) { (in_meters(point.x), in_meters(point.y)) }

pub fn fine_point_in_meters(point: FinePoint) -> (F64, F64) {
  (in_meters(point.x) / F64(fineness), in_meters(point.y) / F64(fineness))
}

// Wipes a canvas, and returns a pen that draws on it in meters.
pub fn fresh_pen(canvas: HTMLCanvasElement) -> Pen? {
  pen = try canvas.get_context("2d")
  scale = F64(canvas.width) / chart_width
  pen.set_transform(scale, 0.0, 0.0, scale, 0.0, sky_height * scale)
  pen.clear_rect(0, -sky_height, chart_width, chart_height)
  pen.line_cap = :round
  pen.line_join = :round
  pen
}

pub fn fill_disc(pen: Pen, x: F64, y: F64, radius: F64) {
  pen.begin_path()
  pen.arc(x, y, radius, 0, tau)
  pen.fill()
}

pub fn fill_shape(pen: Pen, corners: [(F64, F64)]) {
  pen.begin_path()
  for (x, y) in corners { pen.line_to(x, y) }
  pen.close_path()
  pen.fill()
}

pub fn stroke_line(pen: Pen, color: Str, width: F64, points: [(F64, F64)]) {
  pen.stroke_style = color
  pen.line_width = width
  pen.begin_path()
  for (x, y) in points { pen.line_to(x, y) }
  pen.stroke()
}

// A soft light, whose color is given as "red green blue".
pub fn halo(pen: Pen, x: F64, y: F64, radius: F64, rgb: Str, opacity: F64) {
  light = pen.create_radial_gradient(x, y, 0, x, y, radius)
  light.add_color_stop(0, "rgb({rgb} / {opacity})")
  light.add_color_stop(0.35, "rgb({rgb} / {opacity * 0.35})")
  light.add_color_stop(1, "rgb({rgb} / 0)")
  pen.fill_style = light
  fill_disc(pen, x, y, radius)
}

// Makes the pen fill with colors that blend from one depth to another.
pub fn use_gradient(pen: Pen, top: F64, bottom: F64, colors: [Str]) {
  gradient = pen.create_linear_gradient(0, top, 0, bottom)
  for i, color in colors {
    gradient.add_color_stop(F64(i) / F64(colors.size - 1), color)
  }

  pen.fill_style = gradient
}
