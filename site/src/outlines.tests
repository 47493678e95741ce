// The outlines that are drawn, in floats, for tests that mustn't lean on the geometry they check.
// Lengths are in centimeters.
import ./geometry { FinePoint }
import ./scene { Kind, Material, Scene }

pub data Vector { x: F64, y: F64 }

pub fn Vector.of(point: FinePoint) -> Vector {
  Vector { x: F64(point.x) / 1000.0, y: F64(point.y) / 1000.0 }
}

pub fn Vector.gap_to(self, other: Vector) -> F64 { (other.x - @x).hypot(other.y - @y) }

pub data Edge { from: Vector, to: Vector, length: F64, heading: Vector }

pub fn Edge.new(from: Vector, to: Vector) -> Edge {
  length = from.gap_to(to)
  heading = Vector { x: (to.x - from.x) / length, y: (to.y - from.y) / length }
  Edge { from, to, length, heading }
}

// How far a place is from the edge's line, on the side that's outside its shape.
pub fn Edge.height_of(self, place: Vector) -> F64 {
  ((place.x - @from.x) * (@to.y - @from.y) - (place.y - @from.y) * (@to.x - @from.x)) / @length
}

// How far along the edge's line a place is.
pub fn Edge.offset_of(self, place: Vector) -> F64 {
  (place.x - @from.x) * @heading.x + (place.y - @from.y) * @heading.y
}

pub fn Edge.at(self, offset: F64) -> Vector {
  Vector { x: @from.x + offset * @heading.x, y: @from.y + offset * @heading.y }
}

pub fn Edge.gap_to(self, place: Vector) -> F64 {
  place.gap_to(@at(@offset_of(place).clamp(0.0, @length)))
}

pub fn Edge.reflection_of(self, place: Vector) -> Vector {
  foot = @at(@offset_of(place))
  Vector { x: 2.0 * foot.x - place.x, y: 2.0 * foot.y - place.y }
}

pub data Shape { kind: Kind, material: Material, edges: List<Edge> }

table made_of(kind: Kind) -> Material {
  :ground                   => :mud
  :wall or :roof or :bridge => :stone
  :vane or :bell            => :metal
}

pub fn shapes_of(scene: Scene) -> List<Shape> {
  scene.parts.map(part => {
    points = part.outline.map(point => Vector { x: F64(point.x), y: F64(point.y) })
    edges = List.filled_by(points.size, i => Edge(points[i], points[(i + 1) % points.size]))
    Shape { kind: part.kind, material: made_of(part.kind), edges }
  })
}

pub fn Shape.is_within(self, gap: F64, place: Vector) -> Bool {
  @edges.all(edge => edge.height_of(place) < gap)
}

// Whether any of a leg is left once what's outside each edge has been cut off. A touch isn't
// enough.
pub fn Shape.blocks(self, leg: Edge) -> Bool {
  var enters = 0.0, leaves = 1.0
  for edge in @edges {
    (start, end) = (edge.height_of(leg.from) + 1e-7, edge.height_of(leg.to) + 1e-7)
    if start >= 0.0 and end >= 0.0 { return false }
    if start >= 0.0 { enters = max(enters, start / (start - end)) }
    if end >= 0.0 { leaves = min(leaves, start / (start - end)) }
  }

  enters < leaves
}
