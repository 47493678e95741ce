// The law of reflection, which every bounce that isn't off a corner has to keep.
import ./geometry { FinePoint, turn }
import ./scene { Face, Scene, Spot }

// A rise of one in this many is just under a degree.
const one_degree = 58

// Sound may go from `before` to `after` by way of a spot if that's a corner, or if it's on a face
// that sends the sound that way.
pub spec fn is_lawful(scene: Scene, before: FinePoint, spot: Spot, after: FinePoint) -> Bool {
  scene.corners.has(spot) or any face in scene.faces {
    face.material == spot.material
      and is_on(face, spot.point)
      and is_mirrored(face, before, spot.point, after)
  }
}

// The sound leaves within a degree of where a mirror would send it.
spec fn is_mirrored(face: Face, before: FinePoint, point: FinePoint, after: FinePoint) -> Bool {
  (across, down) = (face.to.x - face.from.x, face.to.y - face.from.y)
  (in_x, in_y) = (point.x - before.x, point.y - before.y)
  (out_x, out_y) = (after.x - point.x, after.y - point.y)

  // A mirror keeps the part of a direction that's along it, and reverses the rest.
  (along, square) = (in_x * across + in_y * down, across * across + down * down)
  (ideal_x, ideal_y) = (2 * along * across - square * in_x, 2 * along * down - square * in_y)
  58 * (ideal_x * out_y - ideal_y * out_x).abs() < ideal_x * out_x + ideal_y * out_y
}

pub fn allows(scene: Scene, before: FinePoint, spot: Spot, after: FinePoint) -> Bool {
  claim result == is_lawful(scene, before, spot, after)

  scene.corners.has(spot)
    or scene.faces.any(
      face => face.material == spot.material
        and is_on(face, spot.point)
        and has_equal_angles(face, before, spot.point, after)
    )
}

fn is_on(face: Face, point: FinePoint) -> Bool {
  (from, to) = (face.from, face.to)
  min(from.x, to.x) <= point.x <= max(from.x, to.x)
    and min(from.y, to.y) <= point.y <= max(from.y, to.y)
    and turn(from, to, point) == 0
}

fn has_equal_angles(face: Face, before: FinePoint, point: FinePoint, after: FinePoint) -> Bool {
  claim result == is_mirrored(face, before, point, after)

  (run_in, fall_in) = run_and_fall(face, before, point)
  (run_out, fall_out) = run_and_fall(face, point, after)
  one_degree * (run_in * fall_out + fall_in * run_out).abs() < run_in * run_out - fall_in * fall_out
}

// How far a leg goes along a face and into it, both multiplied by the face's length.
fn run_and_fall(face: Face, from: FinePoint, to: FinePoint) -> (i128, i128) {
  (across, down) = (face.to.x - face.from.x, face.to.y - face.from.y)
  (x, y) = (to.x - from.x, to.y - from.y)
  (i128(x * across + y * down), i128(y * across - x * down))
}
