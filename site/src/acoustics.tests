// Checks every ping that a player can send against a plain model of sound. The model works in
// floats, from the outlines that are drawn, and shares no geometry with the code that it checks.
import ./boat { afloat }
import ./echoes { Echo, listen }
import ./lake { Lake, lake_count }
import ./outlines { Edge, Shape, Vector, shapes_of }
import ./scene { Material, Spot }

data Bounce { place: Vector, material: Material }

// The bounces that lie between leaving the boat and coming back to it.
data Trip { boat: Vector, bounces: List<Bounce> }

// In centimeters.
const hair = 0.1

fn corners_of(shape: Shape) -> List<Vector> {
  top = shape.edges[0]
  match shape.kind {
    :ground => [top.from].filter(bend => bend.x > 0.0)
    :roof => shape.edges.map(edge => edge.from)
    :bridge if top.from.y == top.to.y => [top.from, top.to]
    :vane | :bell => [top.from]
    :bridge | :wall => []
  }
}

// Where sound from a meets an edge, to go on to b at the same angle. The triangles are similar.
fn glance(edge: Edge, a: Vector, b: Vector) -> Vector? {
  (rise, fall) = (edge.height_of(a), edge.height_of(b))
  if rise <= 0.0 or fall <= 0.0 { return none }
  along = (edge.offset_of(a) * fall + edge.offset_of(b) * rise) / (rise + fall)

  // The very end of an edge is no mirror.
  if 1e-6 < along < edge.length - 1e-6 { edge.at(along) } else { none }
}

fn all_trips(shapes: [Shape], boat: Vector) -> List<Trip> {
  var corners = List<Bounce>(), mirrors = List<(Edge, Material)>()
  for shape in shapes {
    for place in corners_of(shape) { corners.push(Bounce { place, material: shape.material }) }
    for edge in shape.edges {
      if edge.length >= 300.0 and edge.height_of(boat) > 0.0 {
        mirrors.push((edge, shape.material))
      }
    }
  }

  var trips = corners.map(corner => Trip { boat, bounces: [corner] })
  for i, (edge, material) in mirrors {
    if glance(edge, boat, boat) is some(place) {
      trips.push(Trip { boat, bounces: [Bounce { place, material }] })
    }

    for corner in corners {
      place = glance(edge, corner.place, boat) else continue
      trips.push(Trip { boat, bounces: [corner, Bounce { place, material }] })
    }

    for (next_edge, next_material) in mirrors[..i] {
      next = glance(next_edge, edge.reflection_of(boat), boat) else continue
      place = glance(edge, boat, next) else continue
      bounces = [Bounce { place, material }, Bounce { place: next, material: next_material }]
      trips.push(Trip { boat, bounces })
    }
  }

  trips
}

fn Trip.legs(self) -> List<Edge> {
  stops = [@boat] + @bounces.map(bounce => bounce.place) + [@boat]
  List.filled_by(stops.size - 1, i => Edge(stops[i], stops[i + 1]))
}

fn Trip.range(self) -> F64 { @legs().sum(leg => leg.length) / 2.0 }

// How far off an echo can be heard. Mud soaks up a double bounce, unless metal rings in it.
fn Trip.earshot(self) -> F64 {
  match @bounces.map(bounce => bounce.material) {
    [:mud, :mud] => 375.0
    [:mud, :stone] | [:stone, :mud] => 3000.0
    else => 6000.0
  }
}

fn Trip.is_audible(self, shapes: [Shape]) -> Bool {
  @range() <= @earshot() and @legs().all(leg => not shapes.any(shape => shape.blocks(leg)))
}

// Rounding may decide a trip that's at the very end of earshot, or within a hair of being blocked.
fn Trip.is_borderline(self, shapes: [Shape]) -> Bool {
  corners = shapes.flat_map(corners_of)
  on_faces = @bounces.map(bounce => bounce.place).filter(place => not corners.has(place))
  @range().is_near(@earshot(), 2.5)
    or @legs().any(leg => shapes.any(shape => grazes(leg, shape)))
    or on_faces.any(place => shapes.count(shape => shape.is_within(hair, place)) > 1)
}

fn grazes(leg: Edge, shape: Shape) -> Bool {
  vertices = shape.edges.map(edge => edge.from)
  vertices.any(vertex => vertex != leg.from and vertex != leg.to and leg.gap_to(vertex) < hair)
}

fn Bounce.is_at(self, spot: Spot) -> Bool {
  @material == spot.material and @place.gap_to(Vector.of(spot.point)) < hair
}

fn Trip.gives(self, echo: Echo) -> Bool {
  is_same_route = match echo.route {
    :once(spot) => @bounces is [only] and only.is_at(spot)
    :twice(first, second) => @bounces is [a, b] and a.is_at(first) and b.is_at(second)
  }

  // Each leg is rounded down to a centimeter, and so is half of their sum.
  is_same_route and -0.01 < @range() - F64(echo.blip.range) < 2.0
}

// The trips that are audible and weren't heard, or the reverse. Every echo has to be some trip's.
fn disputed(trips: [Trip], shapes: [Shape], take heard: List<Echo>) -> List<Trip> {
  var found = List<Trip>()
  for trip in trips {
    index = heard.find_where(echo => trip.gives(echo))
    if index is some(i) { _ = heard.remove(i) }
    if trip.is_audible(shapes) != (index is not none) { found.push(trip) }
  }

  expect heard == []
  found
}

test "every ping in every lake hears what the model does, from within a millimeter of the same places" {
  set_time_limit(120s)
  scene = Lake(each(1..=lake_count)).scene
  shapes = shapes_of(scene)
  var echoes = 0, excused = 0
  for position in 1..=99 {
    heard = listen(scene, afloat(position))
    found = disputed(all_trips(shapes, Vector { x: F64(100 * position), y: 0.0 }), shapes, heard)
    expect found.filter(trip => not trip.is_borderline(shapes)) == []
    echoes += heard.size
    excused += found.size
  }

  expect excused < echoes / 100
}
