// The chart's guess at the slopes and the roofs.
import browser
import ./geometry { meter }
import ./paint { Pen, fill_disc, halo, stroke_line, use_gradient }
import ./sketch { Fix, Sketch }
import ./voices { tint }

const shading_depth = 6.0

fn fix_in_meters(fix: Fix) -> (F64, F64) { (fix.x / F64(meter), fix.y / F64(meter)) }

pub fn draw(pen: Pen, drawing: Sketch) {
  rgb = tint(drawing.voice)
  for (from, to) in drawing.strokes {
    shade_under(pen, fix_in_meters(from), fix_in_meters(to), rgb)
    stroke_line(pen, "rgb({rgb} / 0.9)", 0.2, [fix_in_meters(from), fix_in_meters(to)])
  }

  for fix in drawing.fixes {
    (x, y) = fix_in_meters(fix)
    halo(pen, x, y, 1.6, rgb, 0.7)
    pen.fill_style = "#f2fbff"
    fill_disc(pen, x, y, 0.24)
  }
}

// The pen is skewed to the stroke's slope, so that the shading fades evenly all along it.
fn shade_under(pen: Pen, from: (F64, F64), to: (F64, F64), rgb: Str) {
  pen.save()
  pen.transform(to.0 - from.0, to.1 - from.1, 0, 1, from.0, from.1)
  use_gradient(pen, 0.0, shading_depth, [
    "rgb({rgb} / 0.38)",
    "rgb({rgb} / 0.12)",
    "rgb({rgb} / 0)",
  ])
  pen.fill_rect(0, 0, 1, shading_depth)
  pen.restore()
}
