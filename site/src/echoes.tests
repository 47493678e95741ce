import ./buildings { add_bell }
import ./samples { flat_bed, lone_house, meters }

fn ranges(echoes: [Echo]) -> List<Int> { echoes.map(echo => echo.blip.range) }

expect listen(Scene {}, meters(50, 0)).is_empty()

test "a flat bed answers once, from straight below" {
  [echo] = listen(flat_bed(), meters(20, 0)) else panic("there should be one echo")
  expect echo.route == :once(Spot { point: meters(20, 30), material: :mud })
  expect echo.blip == Blip { range: 3000, voice: :mud, loudness: 37, blur: 22 }
}

test "over a house, the ridge and both eaves answer, and the bed is in shadow" {
  // Each of the eaves is 4.5 m across and 24 m down.
  expect ranges(listen(lone_house(), meters(50, 0))) == [2000, 2441, 2441]
}

test "sound that's scattered by a corner can come home by way of the bed" {
  var scene = flat_bed()
  scene.add(
    :vane,
    [meters(60, 10), meters(70, 10), meters(70, 30), meters(60, 30)],
    [meters(60, 10)],
  )

  // The boat's image is 60 m down, so the line from it to the wall's top meets the bed at 44 m.
  ghosts = listen(scene, meters(20, 0)).filter(echo => echo.bounced_twice())
  top = Spot { point: meters(60, 10), material: :metal }
  expect ghosts.map(echo => echo.route)
    == [:twice(top, Spot { point: meters(44, 30), material: :mud })]
  expect ranges(ghosts) == [(4123 + 2561 + 3841) / 2]
}

test "two steep roofs pass sound from one to the other" {
  var scene = Scene {}
  scene.add(:roof, [meters(35, 10), meters(50, 30), meters(35, 30)], [])
  scene.add(:roof, [meters(50, 30), meters(65, 10), meters(65, 30)], [])

  // Each roof is 18 m from the boat. Its images in them are 21.6 m down, and 57.6 m apart.
  heard = listen(scene, meters(50, 0))
  expect ranges(heard) == [1800, 1800, 2880]
  east = Spot { point: Point { x: 5630, y: 2160 }, material: :stone }
  west = Spot { point: Point { x: 4370, y: 2160 }, material: :stone }
  expect heard[2].route == :twice(east, west)
  expect heard[2].blip.blur > 2 * heard[0].blip.blur
    and heard[2].blip.loudness < heard[0].blip.loudness
}

test "a house hides a bell from one side only" {
  var scene = lone_house()
  add_bell(edit scene, meters(57, 28))
  expect not listen(scene, meters(36, 0)).any(echo => echo.blip.voice == :metal)

  // This is a triangle whose sides are 21, 28 and 35 m.
  first_ring = listen(scene, meters(78, 0)).first_where(echo => echo.blip.voice == :metal)
  expect first_ring?.blip.range == 3500
}

test "the recorder hears out to 60 m, and no further" {
  var scene = Scene {}
  add_bell(edit scene, meters(50, 36))
  expect ranges(listen(scene, meters(2, 0))) == [6000]
  expect listen(scene, meters(1, 0)).is_empty()
}
