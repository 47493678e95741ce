import ./outlines { Edge, Vector, shapes_of }
import ./samples { flat_bed, lone_house, meters }

test "every lake can be built, and its bell can be heard and hooked" {
  number = each(1..=lake_count)
  lake = Lake(number)
  metal = lake.scene.parts.filter(part => part.kind.material == :metal)
  expect metal.count(part => part.kind == :vane) == vane_count(number)
  expect metal.filter(part => part.kind == :bell).map(part => part.outline[0]) == [lake.crown]
  expect sounding(lake.scene, lake.crown.x / meter) == lake.crown.y

  // The page tells the player that within a meter is near enough.
  for offset in -1..=1 {
    expect can_hook(lake.scene, lake.crown.x / meter + offset, lake.crown)
  }
}

test "in every lake, the bell's lip is in the mud, and nothing else touches it" {
  shapes = shapes_of(Lake(each(1..=lake_count)).scene)
  bell = shapes.first_where(shape => shape.kind == :bell) else panic("there should be a bell")
  for end in [bell.edges[1].from, bell.edges[1].to] {
    expect shapes.any(shape => shape.kind == :ground and shape.is_within(0.0, end))
  }

  for shape in shapes.filter(other => other.kind is not (:ground | :bell)) {
    expect not bell.edges.any(edge => shape.blocks(edge))
  }
}

test "in every lake, a hook stops on the first outline that's drawn under the boat" {
  scene = Lake(each(1..=lake_count)).scene
  shapes = shapes_of(scene)
  for position in 1..=99 {
    stop = Vector { x: F64(100 * position), y: F64(sounding(scene, position)) }
    struck = bottom(scene, position)
    expect not shapes.any(shape => shape.blocks(Edge(Vector { ..stop, y: 0.0 }, stop)))
    expect shapes.any(shape => shape.material == struck and shape.is_within(1.0, stop))
  }
}

// Each line has a lake's number, its crown's x and y, and its fingerprint.
const released: [u8] = embed "released_lakes.txt"

// Players have searches saved in these lakes, so don't change a line just to make this pass.
test "every lake is still the one that was released" {
  number = each(1..=lake_count)
  lake = Lake(number)
  expect "{number} {lake.crown.x} {lake.crown.y} {lake.fingerprint().hex(8)}"
    == released.utf8_lossy().lines()[number - 1]
}

test "the bell turns up all over the valley" {
  places = Set.of(List.filled_by(30, i => Lake(i + 1).crown.x))
  expect places.size >= 18
}

test "the bell stands on open mud, and never on a roof" {
  expect with_bell_under(1, lone_house(), 20)?.crown == Point { x: 2000, y: 2810 }
  expect with_bell_under(1, lone_house(), each(44..=56)) is none
}

test "the bell isn't put down a shaft, where only the positions overhead would hear it" {
  var scene = flat_bed()
  for x in [45, 53] {
    scene.add(:wall, [meters(x, 5), meters(x + 2, 5), meters(x + 2, 30), meters(x, 30)], [])
  }

  expect resting_place(scene, 50) is not none
  expect with_bell_under(1, scene, 50) is none
}

expect Lake(40).vane_tops().map(top => (Int(top.x), Int(top.y))).sorted()
  == [(2600, 1870), (3900, 2390), (7000, 1530), (8900, 2100)]
