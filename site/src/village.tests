import ./boat { afloat }
import ./echoes { listen }
import ./outlines { Vector }

test "the ground runs from shore to shore, with four roofs and a bridge on it" (seed: u16) {
  var rng = random.new(seed)
  village = build(edit rng)
  ground = village.scene.parts.filter(part => part.kind == :ground)
  expect ground[0].outline[0].x == 0 and ground[ground.size - 1].outline[1].x == lake_width
  for i in 1..ground.size { expect ground[i].outline[0] == ground[i - 1].outline[1] }
  expect village.ridges.size == 4 and village.ridges.all(ridge => ridge.x % meter == 0)
  expect village.scene.parts.any(part => part.kind == :bridge)
}

// This shares nothing with the geometry that it checks. It counts how many times a ray crosses the
// outline that's drawn.
fn is_inside(outline: [Point], x: F64, y: F64) -> Bool {
  var crossings = 0
  for i, a in outline {
    b = outline[(i + 1) % outline.size]
    if (F64(a.y) > y) == (F64(b.y) > y) { continue }
    if x < F64(a.x) + (y - F64(a.y)) * F64(b.x - a.x) / F64(b.y - a.y) { crossings += 1 }
  }

  crossings % 2 == 1
}

test "a walk along any echo stays in the water, and is as long as the delay says" {
  var rng = random.new(each(1..=8))
  scene = build(edit rng).scene
  boat = afloat(each(3, 30, 52, 81))
  heard = listen(scene, boat)
  expect heard.size >= 5
  for echo in heard {
    stops = match echo.route {
      :once(spot) => [boat, spot.point, boat].map(Vector.of)
      :twice(first, second) => [boat, first.point, second.point, boat].map(Vector.of)
    }

    var length = 0.0
    for i in 1..stops.size {
      (from, across, down) =
        (stops[i - 1], stops[i].x - stops[i - 1].x, stops[i].y - stops[i - 1].y)
      length += across.hypot(down)
      for step in 1..100 {
        (x, y) = (from.x + across * F64(step) / 100.0, from.y + down * F64(step) / 100.0)
        expect not scene.parts.any(part => is_inside(part.outline, x, y))
      }
    }

    expect F64(echo.blip.range).is_near(length / 2.0, 2.0)
  }
}
