// The rowboat, its rower and their lantern.
import browser
import ./paint { Pen, fill_disc, fill_shape, halo, stroke_line }

// The boat as it's drawn, which glides after the position that the player has chosen.
pub data Rowboat { x: F64, facing: F64 = 1.0, stroke: F64 = 0.0, swell: F64 = 0.0 }

pub fn Rowboat.glide(edit self, goal: F64, seconds: F64) {
  step = (goal - @x) * (1.0 - (-7.0 * seconds).exp())
  if (goal - @x).abs() > 1.5 { @facing = step.sign() }
  @x += step
  @stroke += min(step.abs() * 1.5, 14.0 * seconds)
  @swell += seconds
}

pub fn Rowboat.draw(self, pen: Pen) {
  pen.save()
  pen.translate(@x, 0.06 * (@swell * 1.7).sin())
  pen.rotate(0.02 * (@swell * 1.1).sin())
  pen.scale(@facing, 1)
  draw_lantern(pen)
  lean = 0.35 * @stroke.sin()
  draw_rower(pen, lean)
  draw_hull(pen)
  stroke_line(pen, "#f0d2a0", 0.14, [(lean - 0.9, -1.6), (0.6 - 4.0 * lean, 0.8)])
  pen.restore()
}

fn draw_hull(pen: Pen) {
  pen.fill_style = "#a8552f"
  pen.begin_path()
  pen.move_to(-2.9, -1.05)
  pen.quadratic_curve_to(0.3, -0.7, 3.3, -1.35)
  pen.quadratic_curve_to(2.8, 0.3, 1.4, 0.35)
  pen.line_to(-2.4, 0.3)
  pen.close_path()
  pen.fill()
  stroke_line(pen, "#f3dcb4", 0.17, [(-2.9, -1.05), (-0.8, -0.92), (1.3, -1.02), (3.3, -1.35)])
  stroke_line(pen, "#743519", 0.07, [(-2.6, -0.35), (0.8, -0.3), (2.85, -0.5)])
}

fn draw_rower(pen: Pen, lean: F64) {
  stroke_line(pen, "#e3b03f", 0.8, [(0.0, -1.0), (lean, -1.9)])
  stroke_line(pen, "#c8922b", 0.26, [(lean, -2.0), (lean - 0.9, -1.6)])
  pen.fill_style = "#f2c9a5"
  fill_disc(pen, lean, -2.6, 0.36)
  pen.fill_style = "#e3b03f"
  fill_shape(pen, [
    (lean - 0.65, -2.7),
    (lean - 0.2, -3.15),
    (lean + 0.25, -3.15),
    (lean + 0.7, -2.55),
  ])
}

fn draw_lantern(pen: Pen) {
  halo(pen, 3.4, -2.5, 4.5, "255 205 120", 0.55)
  stroke_line(pen, "#2a1a14", 0.12, [(2.6, -1.1), (2.8, -3.2), (3.4, -3.1), (3.4, -2.7)])
  pen.fill_style = "#fff0bd"
  fill_disc(pen, 3.4, -2.5, 0.27)
}
