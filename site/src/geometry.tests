fn at(x: Coordinate, y: Coordinate) -> FinePoint { Point { x, y }.fine() }

const roof = Triangle { a: at(10, 20), b: at(20, 10), c: at(30, 20) }

expect distance(at(0, 0), at(300, 400)) == 500
expect distance(at(2, 2), at(0, 0)) == 2
expect distance(at(0, 0), FinePoint { x: 300_000, y: 399_999 }) == 499

test "a triangle has its inside, its edges and its corners" {
  expect roof.has(at(20, 15)) and roof.has(at(15, 15)) and roof.has(at(20, 10))
  expect not roof.has(at(14, 15)) and not roof.has(at(20, 21))
}

test "a line may end on the near side of a solid, but not on the far side" {
  expect roof.lets_pass(at(0, 12), at(15, 15))
  expect roof.lets_pass(at(0, 12), at(20, 10))
  expect not roof.lets_pass(at(0, 12), at(25, 15))
}

test "a line can't tunnel from face to face, slide along one or graze a corner" {
  expect not roof.lets_pass(at(15, 15), at(25, 15))
  expect not roof.lets_pass(at(10, 20), at(20, 10))
  expect not roof.lets_pass(at(0, 10), at(40, 10))
  expect roof.lets_pass(at(0, 9), at(40, 9))
}
