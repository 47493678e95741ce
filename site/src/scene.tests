import ./samples { flat_bed, lone_house, meters }

test "a house hides the ground behind it, and under its eaves" {
  scene = lone_house()
  expect scene.is_clear(meters(30, 0).fine(), meters(44, 30).fine())
  expect not scene.is_clear(meters(30, 0).fine(), meters(56, 30).fine())
  expect not scene.is_clear(Point { x: 4570, y: 0 }.fine(), Point { x: 4570, y: 3000 }.fine())
}

test "nothing slips through the joint between a roof and its walls" {
  expect not lone_house().is_clear(meters(40, 24).fine(), meters(60, 24).fine())
}

test "a spot has to be on something of its own material" {
  scene = lone_house()
  expect scene.has(Spot { point: meters(50, 20).fine(), material: :stone })
  expect not scene.has(Spot { point: meters(50, 20).fine(), material: :metal })
  expect not scene.has(Spot { point: meters(50, 19).fine(), material: :stone })
}

test "the ground's only face is its top" {
  expect flat_bed().faces
    == [Face { from: meters(0, 30).fine(), to: meters(100, 30).fine(), material: :mud }]
}
