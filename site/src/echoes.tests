import random
import ./boat { afloat }
import ./buildings { add_bell }
import ./geometry { Point }
import ./lake { Lake, lake_count }
import ./outlines { Vector }
import ./samples { flat_bed, lone_house, meters }
import ./village

fn ranges(echoes: [Echo]) -> List<Int> { echoes.map(echo => echo.blip.range) }

expect listen(Scene {}, afloat(50)).is_empty()

test "a flat bed answers once, from straight below" {
  [echo] = listen(flat_bed(), afloat(20)) else panic("there should be one echo")
  expect echo.route == :once(Spot { point: meters(20, 30).fine(), material: :mud })
  expect echo.blip == Blip { range: 3000, voice: :mud, loudness: 37, blur: 22 }
}

test "over a house, the ridge and both eaves answer, and the bed is in shadow" {
  // Each of the eaves is 4.5 m across and 24 m down.
  expect ranges(listen(lone_house(), afloat(50))) == [2000, 2441, 2441]
}

test "sound that's scattered by a corner can come home by way of the bed" {
  var scene = flat_bed()
  scene.add(
    :vane,
    [meters(60, 10), meters(70, 10), meters(70, 30), meters(60, 30)],
    [meters(60, 10)],
  )

  // The boat's image is 60 m down, so the line from it to the wall's top meets the bed at 44 m.
  ghosts = listen(scene, afloat(20)).filter(echo => echo.bounced_twice())
  top = Spot { point: meters(60, 10).fine(), material: :metal }
  expect ghosts.map(echo => echo.route)
    == [:twice(top, Spot { point: meters(44, 30).fine(), material: :mud })]
  expect ranges(ghosts) == [(4123 + 2561 + 3841) / 2]
}

test "two steep roofs pass sound from one to the other" {
  var scene = Scene {}
  scene.add(:roof, [meters(35, 10), meters(50, 30), meters(35, 30)], [])
  scene.add(:roof, [meters(50, 30), meters(65, 10), meters(65, 30)], [])

  // Each roof is 18 m from the boat. Its images in them are 21.6 m down, and 57.6 m apart.
  heard = listen(scene, afloat(50))
  expect ranges(heard) == [1800, 1800, 2880]
  east = Spot { point: Point { x: 5630, y: 2160 }.fine(), material: :stone }
  west = Spot { point: Point { x: 4370, y: 2160 }.fine(), material: :stone }
  expect heard[2].route == :twice(east, west)
  expect heard[2].blip.blur > 2 * heard[0].blip.blur
    and heard[2].blip.loudness < heard[0].blip.loudness
}

test "a house hides a bell from one side only" {
  var scene = lone_house()
  add_bell(edit scene, meters(57, 28))
  expect not listen(scene, afloat(36)).any(echo => echo.blip.voice == :metal)

  // This is a triangle whose sides are 21, 28 and 35 m.
  first_ring = listen(scene, afloat(78)).first_where(echo => echo.blip.voice == :metal)
  expect first_ring?.blip.range == 3500
}

test "the recorder hears out to 60 m, and no further" {
  var scene = Scene {}
  add_bell(edit scene, meters(50, 36))
  expect ranges(listen(scene, afloat(2))) == [6000]
  expect listen(scene, afloat(1)).is_empty()
}

test "a slope that faces the boat is heard, even from a hand's breadth beside the bell" {
  // It runs from (2100, 2830) to (2600, 3110), and so is 33.975 m away.
  heard = listen(Lake(3).scene, afloat(40))
  expect heard.any(
    echo => echo.route is :once(spot) and spot.material == :mud and echo.blip.range == 3397
  )
}

test "a bounce that's close to the one before it is still where a mirror would put it" {
  crown = Point { x: 9200, y: 1876 }.fine()
  paths = listen(Lake(160).scene, afloat(80)).map(echo => echo.route.bounces())
  nearest = paths.first_where(path => path.size == 2 and path[0] == crown)

  // That's the shortest way from the crown to the boat that touches the slope.
  expect nearest.map(path => (path[1].x / 1000, path[1].y / 1000)) == some((9258, 1959))
}

// A single bounce is proved to stand at least 69 high.
test "no lake has a double bounce that's near enough to be as tall as a single one" {
  set_time_limit(120s)
  scene = Lake(each(1..=lake_count)).scene
  for position in 1..=99 {
    ghosts = listen(scene, afloat(position)).filter(echo => echo.bounced_twice())
    expect ghosts.filter(ghost => ghost.blip.height() >= 69) == []
  }
}

// This shares nothing with the geometry that it checks. It counts how many times a ray crosses the
// outline that's drawn.
fn is_inside(outline: [Point], x: F64, y: F64) -> Bool {
  var crossings = 0
  for i, a in outline {
    b = outline[(i + 1) % outline.size]
    if (F64(a.y) > y) == (F64(b.y) > y) { continue }
    if x < F64(a.x) + (y - F64(a.y)) * F64(b.x - a.x) / F64(b.y - a.y) { crossings += 1 }
  }

  crossings % 2 == 1
}

test "a walk along any echo stays in the water, and is as long as the delay says" {
  var rng = random.new(each(1..=8))
  scene = village.build(edit rng).scene
  boat = afloat(each(3, 30, 52, 81))
  heard = listen(scene, boat)
  expect heard.size >= 5
  for echo in heard {
    stops = match echo.route {
      :once(spot) => [boat, spot.point, boat].map(Vector.of)
      :twice(first, second) => [boat, first.point, second.point, boat].map(Vector.of)
    }

    var length = 0.0
    for i in 1..stops.size {
      (from, across, down) =
        (stops[i - 1], stops[i].x - stops[i - 1].x, stops[i].y - stops[i - 1].y)
      length += across.hypot(down)
      for step in 1..100 {
        (x, y) = (from.x + across * F64(step) / 100.0, from.y + down * F64(step) / 100.0)
        expect not scene.parts.any(part => is_inside(part.outline, x, y))
      }
    }

    expect F64(echo.blip.range).is_near(length / 2.0, 2.0)
  }
}
