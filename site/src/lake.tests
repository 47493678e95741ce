import ./samples { flat_bed, lone_house, meters }

test "every lake can be built, and its bell can be heard and hooked" {
  number = each(1..=lake_count)
  lake = Lake(number)
  metal = lake.scene.parts.filter(part => part.kind.material == :metal)
  expect metal.count(part => part.kind == :vane) == vane_count(number)
  expect metal.filter(part => part.kind == :bell).map(part => part.outline[0]) == [lake.crown]
  expect sounding(lake.scene, lake.crown.x / meter) == lake.crown.y

  // The page tells the player that within a meter is near enough.
  for offset in -1..=1 {
    expect can_hook(lake.scene, lake.crown.x / meter + offset, lake.crown)
  }
}

// Each line has a lake's number, its crown's x and y, and its fingerprint.
const released: [u8] = embed "released_lakes.txt"

// Players have searches saved in these lakes, so don't change a line just to make this pass.
test "every lake is still the one that was released" {
  number = each(1..=lake_count)
  lake = Lake(number)
  expect "{number} {lake.crown.x} {lake.crown.y} {lake.fingerprint().hex(8)}"
    == released.utf8_lossy().lines()[number - 1]
}

test "the bell turns up all over the valley" {
  places = Set.of(List.filled_by(30, i => Lake(i + 1).crown.x))
  expect places.size >= 18
}

test "the bell stands on open mud, and never on a roof" {
  expect with_bell_under(1, lone_house(), 20)?.crown == Point { x: 2000, y: 2810 }
  expect with_bell_under(1, lone_house(), each(44..=56)) is none
}

test "the bell isn't put down a shaft, where only the positions overhead would hear it" {
  var scene = flat_bed()
  for x in [45, 53] {
    scene.add(:wall, [meters(x, 5), meters(x + 2, 5), meters(x + 2, 30), meters(x, 30)], [])
  }

  expect resting_place(scene, 50) is not none
  expect with_bell_under(1, scene, 50) is none
}
