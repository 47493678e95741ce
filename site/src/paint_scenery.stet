// The evening sky, the far shore and the empty water. Nothing here depends on what's below.
import browser
import random
import ./paint {
  Pen, chart_width, fill_disc, fill_shape, halo, sky_height, stroke_line, use_gradient, water_depth,
}

const moon_x = 81.0

pub fn draw(pen: Pen) {
  draw_sky(pen)
  draw_hills(pen, "#33406a", 3.4, 1.0)
  draw_hills(pen, "#1a2748", 1.7, 4.2)
  draw_pines(pen)
  draw_water(pen)
  draw_grid(pen)
}

fn draw_sky(pen: Pen) {
  use_gradient(pen, -sky_height, 0.0, ["#141c3d", "#39406f", "#96688a", "#f0ac82"])
  pen.fill_rect(0, -sky_height, chart_width, sky_height)

  var rng = random.new(7)
  for _ in 0..70 {
    pen.fill_style = "rgb(255 250 235 / {0.2 + 0.6 * rng.float()})"
    fill_disc(
      pen,
      chart_width * rng.float(),
      -sky_height + 4.0 * rng.float(),
      0.04 + 0.05 * rng.float(),
    )
  }

  halo(pen, moon_x, -6.2, 6.0, "255 240 205", 0.45)
  pen.fill_style = "#fff4d9"
  fill_disc(pen, moon_x, -6.2, 1.1)
}

// The hills are highest at the sides, where the valley's slopes come out of the water.
fn hill_height(x: F64, height: F64, phase: F64) -> F64 {
  from_middle = (x - 50.0) / 50.0
  ripple = 0.2 * (x * 0.16 + phase).sin() + 0.08 * (x * 0.41 + 2.0 * phase).sin()
  height * (0.45 + from_middle * from_middle + ripple)
}

fn draw_hills(pen: Pen, color: Str, height: F64, phase: F64) {
  skyline = List.filled_by(101, x => (F64(x), -hill_height(F64(x), height, phase)))
  pen.fill_style = color
  fill_shape(pen, skyline + [(chart_width, 0.0), (0.0, 0.0)])
}

fn draw_pines(pen: Pen) {
  var rng = random.new(3)
  for i in 0..56 {
    inland = 24.0 * rng.float() * rng.float()
    x = if i % 2 == 0 { inland } else { chart_width - inland }
    (foot, height) = (0.3 - hill_height(x, 1.7, 4.2), 1.0 + 1.1 * rng.float())
    fill_shape(pen, [(x - 0.4, foot), (x, foot - height), (x + 0.4, foot)])
  }
}

fn draw_water(pen: Pen) {
  use_gradient(pen, 0.0, water_depth, ["#123c50", "#0a2537", "#071a29", "#05121e", "#040d17"])
  pen.fill_rect(0, 0, chart_width, water_depth)
  stroke_line(pen, "rgb(255 214 180 / 0.55)", 0.1, [(0.0, 0.0), (chart_width, 0.0)])

  use_gradient(pen, 0.0, 24.0, ["rgb(190 225 235 / 0.05)", "rgb(190 225 235 / 0)"])
  for ray in [-3.0, -1.6, -0.5, 0.9] {
    (top, foot) = (moon_x + ray, moon_x + 7.0 * ray)
    fill_shape(pen, [(top, 0.0), (top + 0.8, 0.0), (foot + 5.0, 24.0), (foot, 24.0)])
  }
}

fn draw_grid(pen: Pen) {
  ink = "rgb(150 200 220 / 0.07)"
  for x in 10..100 by 10 {
    stroke_line(pen, ink, 0.08, [(F64(x), 0.0), (F64(x), water_depth)])
  }

  for y in 10..=40 by 10 {
    stroke_line(pen, ink, 0.08, [(0.0, F64(y)), (chart_width, F64(y))])
  }
}
