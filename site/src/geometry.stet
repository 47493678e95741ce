// Exact geometry for a slice through the lake. Everything is in whole numbers, so whether a line
// is blocked never depends on rounding. Lengths are in centimeters.

pub const meter = 100

// The slice is 100 m across, and nothing in it lies deeper than that.
pub type Coordinate = Int where 0 <= it <= 100 * meter

// x runs from the west shore, and y runs down from the surface.
pub data Point { x: Coordinate, y: Coordinate }

// The valley is laid out in whole centimeters, but a slope passes through too few of those for
// sound to bounce where it should. So paths are traced in thousandths of a centimeter.
pub const fineness = 1000

pub type FineCoordinate = Int where 0 <= it <= 100 * meter * fineness
pub data FinePoint { x: FineCoordinate, y: FineCoordinate }

pub fn Point.fine(self) -> FinePoint { FinePoint { x: @x * fineness, y: @y * fineness } }

// The distance between two points, rounded down to a centimeter.
pub fn distance(a: FinePoint, b: FinePoint) -> Int {
  spec square = (b.x - a.x) * (b.x - a.x) + (b.y - a.y) * (b.y - a.y)
  claim result >= 0
  claim result * result * 1_000_000 <= square < (result + 1) * (result + 1) * 1_000_000

  (across, down) = (b.x - a.x, b.y - a.y)
  ((across * across + down * down) / (fineness * fineness)).isqrt()
}

// This is positive if a, b and c run clockwise on the chart, and zero if they're in line.
pub fn turn(a: FinePoint, b: FinePoint, c: FinePoint) -> Int {
  (b.x - a.x) * (c.y - a.y) - (b.y - a.y) * (c.x - a.x)
}

pub data Triangle { a: FinePoint, b: FinePoint, c: FinePoint } where turn(a, b, c) > 0

// A triangle includes its edges, so there's no crack between two that share one.
pub fn Triangle.has(self, point: FinePoint) -> Bool {
  claim result == @has_between(point, point, 1, 1)

  turn(@a, @b, point) >= 0 and turn(@b, @c, point) >= 0 and turn(@c, @a, point) >= 0
}

// The same as `turn`, scaled up, for the point that divides a line in the ratio `gone` to `left`.
// That point needn't have whole coordinates.
spec fn turn_between(
  a: FinePoint,
  b: FinePoint,
  from: FinePoint,
  to: FinePoint,
  gone: Int,
  left: Int,
) -> Int {
  (x, y, scale) = (from.x * left + to.x * gone, from.y * left + to.y * gone, gone + left)
  (b.x - a.x) * (y - a.y * scale) - (b.y - a.y) * (x - a.x * scale)
}

pub spec fn Triangle.has_between(
  self,
  from: FinePoint,
  to: FinePoint,
  gone: Int,
  left: Int,
) -> Bool {
  gone > 0
    and left > 0
    and turn_between(@a, @b, from, to, gone, left) >= 0
    and turn_between(@b, @c, from, to, gone, left) >= 0
    and turn_between(@c, @a, from, to, gone, left) >= 0
}

// Whether a line stays out of the triangle. Its ends may touch, but a graze on the way blocks it.
pub fn Triangle.lets_pass(self, from: FinePoint, to: FinePoint) -> Bool {
  is_outside_edge(@a, @b, from, to)
    or is_outside_edge(@b, @c, from, to)
    or is_outside_edge(@c, @a, from, to)
    or @is_to_one_side(from, to)
}

fn is_outside_edge(a: FinePoint, b: FinePoint, from: FinePoint, to: FinePoint) -> Bool {
  (start, end) = (turn(a, b, from), turn(a, b, to))
  start <= 0 and end <= 0 and (start < 0 or end < 0)
}

fn Triangle.is_to_one_side(self, from: FinePoint, to: FinePoint) -> Bool {
  (a, b, c) = (turn(from, to, @a), turn(from, to, @b), turn(from, to, @c))
  (a > 0 and b > 0 and c > 0) or (a < 0 and b < 0 and c < 0)
}

// No point between the ends of a line that's let pass is in the triangle, or on its edge.
pub proof fn passing_never_enters(
  solid: Triangle,
  from: FinePoint,
  to: FinePoint,
  gone: Int,
  left: Int,
) {
  claim if solid.lets_pass(from, to) { not solid.has_between(from, to, gone, left) }

  if solid.has_between(from, to, gone, left) {
    // A point in a triangle is a weighted mean of its corners. This one is on the line, so the
    // corners can't all be on one side of that.
    weight_a = turn_between(solid.b, solid.c, from, to, gone, left)
    weight_b = turn_between(solid.c, solid.a, from, to, gone, left)
    weight_c = turn_between(solid.a, solid.b, from, to, gone, left)
    (a, b, c) = (turn(from, to, solid.a), turn(from, to, solid.b), turn(from, to, solid.c))
    prove weight_a * a + weight_b * b + weight_c * c == 0
  }
}
