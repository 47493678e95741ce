// A proof that a line is only ever blocked by something that's really in its way. None of this
// runs.
import ./geometry { FinePoint, Triangle, turn }

// How far inside each of a triangle's edges a point is. Each edge is named for the corner opposite.
spec data Depths { a: Int, b: Int, c: Int }

spec fn depths(solid: Triangle, point: FinePoint) -> Depths {
  Triangle { a, b, c } = solid
  Depths { a: turn(b, c, point), b: turn(c, a, point), c: turn(a, b, point) }
}

// Whether the point that divides a line in the ratio `gone` to `left` is inside all three edges.
spec fn is_inside(start: Depths, end: Depths, gone: Int, left: Int) -> Bool {
  gone > 0
    and left > 0
    and start.a * left + end.a * gone >= 0
    and start.b * left + end.b * gone >= 0
    and start.c * left + end.c * gone >= 0
}

spec fn reaches(start: Int, end: Int) -> Bool { start > 0 or end > 0 or (start == 0 and end == 0) }

// Whether a line has all three corners on its right.
spec fn passes_by(start: Depths, end: Depths) -> Bool {
  start.b * end.c > start.c * end.b
    and start.c * end.a > start.a * end.c
    and start.a * end.b > start.b * end.a
}

pub proof fn blocked_always_enters(solid: Triangle, from: FinePoint, to: FinePoint) {
  require not solid.lets_pass(from, to)
  claim any gone: Int {
    any left: Int { solid.has_between(from, to, gone, left) }
  }

  (start, end) = (depths(solid, from), depths(solid, to))

  // The line doesn't pass by on either side, so one of four points along it is inside.
  passing_by_is_to_one_side(solid, from, to)
  passing_by_is_to_one_side(solid, to, from)
  middle_or_crossing_is_inside(start, end)

  // Whichever of them that is, the triangle has it.
  depths_blend(solid, from, to, 1, 1)
  depths_blend(solid, from, to, start.a.abs(), end.a.abs())
  depths_blend(solid, from, to, start.b.abs(), end.b.abs())
  depths_blend(solid, from, to, start.c.abs(), end.c.abs())
}

proof fn passing_by_is_to_one_side(solid: Triangle, from: FinePoint, to: FinePoint) {
  claim if passes_by(depths(solid, from), depths(solid, to)) {
    turn(from, to, solid.a) > 0 and turn(from, to, solid.b) > 0 and turn(from, to, solid.c) > 0
  }

  (start, end, area) = (depths(solid, from), depths(solid, to), turn(solid.a, solid.b, solid.c))
  has_same_sign(start.b * end.c - start.c * end.b, area, turn(from, to, solid.a))
  has_same_sign(start.c * end.a - start.a * end.c, area, turn(from, to, solid.b))
  has_same_sign(start.a * end.b - start.b * end.a, area, turn(from, to, solid.c))
}

proof fn has_same_sign(product: Int, area: Int, side: Int) {
  require area > 0 and product == area * side
  claim (product > 0) == (side > 0)
}

proof fn depths_blend(solid: Triangle, from: FinePoint, to: FinePoint, gone: Int, left: Int) {
  claim solid.has_between(from, to, gone, left)
    == is_inside(depths(solid, from), depths(solid, to), gone, left)
}

// It's enough to try the line's middle, and the places where it crosses each edge.
proof fn middle_or_crossing_is_inside(start: Depths, end: Depths) {
  require reaches(start.a, end.a) and reaches(start.b, end.b) and reaches(start.c, end.c)
  require start.a + start.b + start.c > 0 and end.a + end.b + end.c > 0
  require not passes_by(start, end) and not passes_by(end, start)
  claim is_inside(start, end, 1, 1)
    or is_inside(start, end, start.a.abs(), end.a.abs())
    or is_inside(start, end, start.b.abs(), end.b.abs())
    or is_inside(start, end, start.c.abs(), end.c.abs())
}
