fn at(position: Position, depth: SightDepth) -> Mark { Mark { position, depth } }

test "the sight reaches a mark from a meter away, and no further" {
  made = [at(26, 1890)]
  for sight in [at(26, 1890), at(26, 1990), at(26, 1790), at(27, 1890), at(25, 1890)] {
    expect nearest(made, sight.point()) == at(26, 1890)
  }

  // The last of these is 100.5 cm away.
  for sight in [at(26, 2000), at(26, 1780), at(28, 1890), at(27, 1900)] {
    expect nearest(made, sight.point()) is none
  }
}

test "the nearest mark goes first, then the western, and then the shallower" {
  (first, second) = each(
    (at(26, 2040), at(25, 2000)),
    (at(25, 2000), at(27, 2000)),
    (at(25, 2000), at(26, 1900)),
    (at(26, 2100), at(27, 2000)),
    (at(26, 1940), at(26, 2060)),
  )
  for made in [[first, second], [second, first]] {
    expect nearest(made, at(26, 2000).point()) == first
  }
}
