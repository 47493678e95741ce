test "the ground runs from shore to shore, with four roofs and a bridge on it" (seed: u16) {
  var rng = random.new(seed)
  village = build(edit rng)
  ground = village.scene.parts.filter(part => part.kind == :ground)
  expect ground[0].outline[0].x == 0 and ground[ground.size - 1].outline[1].x == lake_width
  for i in 1..ground.size { expect ground[i].outline[0] == ground[i - 1].outline[1] }
  expect village.ridges.size == 4 and village.ridges.all(ridge => ridge.x % meter == 0)
  expect village.scene.parts.any(part => part.kind == :bridge)
}
