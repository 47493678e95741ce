// The drowned valley, as it's revealed at the end. It's drawn from the outlines that the echoes
// met.
import browser
import random { Rng }
import ./geometry { Point }
import ./paint {
  Pen, chart_width, fill_disc, fill_shape, point_in_meters, stroke_line, use_gradient, water_depth,
}
import ./scene { Scene }
import ./voices { tint }

const shadow = "#0a1c28"

pub fn draw(pen: Pen, scene: Scene) {
  use_gradient(pen, 0.0, water_depth, ["rgb(60 160 175 / 0.35)", "rgb(30 110 135 / 0.45)"])
  pen.fill_rect(0, 0, chart_width, water_depth)

  ground = scene.parts
    .filter(part => part.kind == :ground)
    .flat_map(part => part.outline[..2].map(point_in_meters))
  for part in scene.parts {
    match part.kind {
      :wall => draw_wall(pen, part.outline)
      :roof => draw_roof(pen, part.outline)
      :bridge => draw_plain(pen, part.outline, "#8399a0")
      :vane => draw_plain(pen, part.outline, "#e2b659")

      // This shows where the bell lay, once it's been hauled away.
      :bell => draw_plain(pen, part.outline, "rgb({tint(:metal)} / 0.4)")

      // The ground is drawn below, in one piece.
      :ground => continue
    }
  }

  var rng = random.new(1)
  for i in 1..ground.size { draw_weeds(pen, ground[i - 1], ground[i], edit rng) }
  use_gradient(pen, 10.0, water_depth, ["#1d453f", "#122c2f", "#09171e"])
  fill_shape(pen, ground + [(chart_width, water_depth), (0.0, water_depth)])
  stroke_line(pen, "#3d8671", 0.25, ground)
}

fn draw_plain(pen: Pen, outline: [Point], color: Str) {
  pen.fill_style = color
  fill_shape(pen, outline.map(point_in_meters))
}

fn draw_wall(pen: Pen, outline: [Point]) {
  ((left, top), (right, foot)) = (point_in_meters(outline[0]), point_in_meters(outline[2]))
  use_gradient(pen, top, foot, ["#7e9aa1", "#476672"])
  pen.fill_rect(left, top, right - left, foot - top)
  var course = top + 0.6
  while course < foot {
    stroke_line(pen, "rgb(10 28 40 / 0.18)", 0.06, [(left, course), (right, course)])
    course += 0.6
  }

  middle = (left + right) / 2.0
  draw_opening(pen, middle, foot, 1.2, 2.2)
  is_tower = foot - top > 2.0 * (right - left)
  if is_tower {
    // The belfry stands empty.
    draw_opening(pen, middle, top + 3.8, 2.2, 3.0)
    draw_opening(pen, middle, top + 6.4, 0.5, 1.3)
  } else {
    for x in [left + 1.2, right - 1.2] { draw_opening(pen, x, top + 2.0, 0.85, 1.3) }
  }
}

// A door or a window with a round top.
fn draw_opening(pen: Pen, x: F64, sill: F64, width: F64, height: F64) {
  radius = width / 2.0
  pen.fill_style = shadow
  pen.fill_rect(x - radius, sill - height + radius, width, height - radius)
  fill_disc(pen, x, sill - height + radius, radius)
}

fn draw_roof(pen: Pen, outline: [Point]) {
  ((left, eaves), (middle, ridge)) = (point_in_meters(outline[0]), point_in_meters(outline[1]))
  use_gradient(pen, ridge, eaves, ["#a56c64", "#6a4b57"])
  fill_shape(pen, outline.map(point_in_meters))
  for row in 1..=5 {
    (y, half) = (ridge + (eaves - ridge) * F64(row) / 5.0, (middle - left) * F64(row) / 5.0)
    stroke_line(pen, "rgb(20 20 35 / 0.35)", 0.08, [(middle - half, y), (middle + half, y)])
  }
}

fn draw_weeds(pen: Pen, from: (F64, F64), to: (F64, F64), edit rng: Rng) {
  pen.line_width = 0.12
  for _ in 0..(2.0 * (to.0 - from.0)).to_int_clamped() {
    (along, height, bend) = (rng.float(), 0.4 + 2.0 * rng.float() * rng.float(), rng.float() - 0.5)
    (x, y) = (from.0 + (to.0 - from.0) * along, from.1 + (to.1 - from.1) * along)
    pen.stroke_style = "rgb(70 160 120 / {0.35 + 0.4 * rng.float()})"
    pen.begin_path()
    pen.move_to(x, y)
    pen.quadratic_curve_to(x - bend, y - height / 2.0, x + bend, y - height)
    pen.stroke()
  }
}
