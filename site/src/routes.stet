// The ways that sound might go out from the boat and come back, by the law of reflection. These are
// only proposals, and echoes.stet decides which of them are real.
import ./geometry { FinePoint, turn }
import ./scene { Face, Scene, Spot }

pub type Route = once(Spot) | twice(Spot, Spot)

pub fn Route.bounces(self) -> List<FinePoint> {
  match self {
    :once(spot) => [spot.point]
    :twice(first, second) => [first.point, second.point]
  }
}

// A mirror image may be outside the lake, and needn't be on a fine point.
data Image { x: F64, y: F64 }

// A route and its reverse take the same time, so only one of each pair is proposed.
pub fn propose(scene: Scene, boat: FinePoint) -> List<Route> {
  claim every corner in scene.corners { result.has(:once(corner)) }

  mirrors = scene.faces.filter(face => turn(face.from, face.to, boat) < 0)
  var routes = scene.corners.map(corner => Route.once(corner))
  for i, face in mirrors {
    image = mirrored(boat, face)
    if crossing(face, image, image_at(boat)) is some(spot) { routes.push(:once(spot)) }

    for corner in scene.corners {
      if turn(face.from, face.to, corner.point) >= 0 { continue }
      spot = crossing(face, image, image_at(corner.point)) else continue
      routes.push(:twice(corner, spot))
    }

    for other in mirrors[..i] {
      other_image = mirrored(boat, other)
      first = crossing(face, image, other_image) else continue
      second = crossing(other, image, other_image) else continue
      routes.push(:twice(first, second))
    }
  }

  routes
}

fn image_at(point: FinePoint) -> Image { Image { x: F64(point.x), y: F64(point.y) } }

fn mirrored(point: FinePoint, face: Face) -> Image {
  (across, down) = (F64(face.to.x - face.from.x), F64(face.to.y - face.from.y))
  shift = 2.0 * F64(turn(face.from, face.to, point)) / (across * across + down * down)
  Image { x: F64(point.x) + shift * down, y: F64(point.y) - shift * across }
}

// Where the line from a to b crosses a face, if it does.
fn crossing(face: Face, a: Image, b: Image) -> Spot? {
  (from, to) = (image_at(face.from), image_at(face.to))
  (before, after) = (side(a, b, from), side(a, b, to))
  if before * after >= 0.0 or side(from, to, a) * side(from, to, b) >= 0.0 { return none }
  spot_along(face, before / (before - after))
}

fn side(a: Image, b: Image, c: Image) -> F64 {
  (b.x - a.x) * (c.y - a.y) - (b.y - a.y) * (c.x - a.x)
}

// The nearest fine point that's exactly on the face, unless that's one of its ends.
fn spot_along(face: Face, fraction: F64) -> Spot? {
  (across, down) = (face.to.x - face.from.x, face.to.y - face.from.y)
  steps = across.gcd(down)
  step = try (fraction * F64(steps)).round().to_int()
  if step <= 0 or step >= steps { return none }
  point = FinePoint { x: face.from.x + across / steps * step, y: face.from.y + down / steps * step }
  Spot { point, material: face.material }
}
