type Move = ping(Position) | hook(Position) | discount(u8, u8)

test "any search comes back the same after it's saved" (number: LakeNumber, moves: List<Move>) {
  var hunt = Search(Lake(number))
  for move in moves {
    match move {
      :ping(position) => _ = hunt.ping(position)
      :hook(position) => _ = hunt.lower_hook(position)
      :discount(ping, echo) => hunt.toggle_discount(EchoId { ping: ping % 3, echo: echo % 8 })
    }
  }

  expect json.decode<Voyage>(json.encode(record(hunt, 0))).replay() == hunt
}

expect after(Search(Lake(lake_count)), 7) == Voyage { lake: 1, earlier_bells: 7 }
