type Move = ping(Position) | hook(Position) | discount(u8, u8) | mark(Mark) | unmark(u8)

const no_past = Past { laps: 0, bells: 0 }

test "any search comes back the same after it's saved" (number: LakeNumber, moves: List<Move>) {
  var hunt = Search(Lake(number))
  for move in moves {
    match move {
      :ping(position) => _ = hunt.ping(position)
      :hook(position) => _ = hunt.lower_hook(position)
      :discount(ping, echo) => hunt.toggle_discount(EchoId { ping: ping % 3, echo: echo % 8 })
      :mark(place) => _ = hunt.add_mark(place)
      :unmark(index) => hunt.remove_mark(copy hunt.marks.get(index % 4) else continue)
    }
  }

  expect json.decode<Voyage>(json.encode(record(hunt, no_past))).replay() == hunt
}

expect after(Search(Lake(lake_count)), Past { laps: 2, bells: 7 })
  == Voyage { lake: 1, laps: 3, earlier_bells: 7 }

expect after(Search(Lake(1)), Past { laps: 2, bells: 7 })
  == Voyage { lake: 2, laps: 2, earlier_bells: 7 }

fn under_way() -> Voyage {
  var hunt = Search(Lake(3))
  expect hunt.ping(40) and hunt.lower_hook(5)
  expect hunt.add_mark(Mark { position: 26, depth: 1890 })
  hunt.toggle_discount(EchoId { ping: 0, echo: 4 })
  record(hunt, Past { laps: 0, bells: 2 })
}

test "moves that were made in a different valley aren't played again" {
  expect Voyage { ..under_way(), lake: 4 }.replay() == Search(Lake(4))
}

test "discounts aren't put on a trace that has changed, but the other moves are kept" {
  hunt = Voyage { ..under_way(), pings: [41] }.replay()
  expect (hunt.log.size, hunt.casts.size, hunt.discounted.size) == (1, 1, 0)
  expect hunt.marks == [Mark { position: 26, depth: 1890 }]
}

test "a save from the first version keeps its pings and hooks, and loses its discounts" {
  text = `{"lake":3,"pings":[40,20],"hooks":[5],"discounted":[{"ping":0,"echo":4}]}`
  kept = record(json.decode<Voyage>(text).replay(), no_past)
  expect kept.pings == [40, 20] and kept.hooks == [5] and kept.discounted.is_empty()
}

test "a save can't bring in marks that the player couldn't have made" {
  places = [10, 10, 11, 30, 50].map(position => Mark { position, depth: 2000 })
  expect Voyage { lake: 2, marks: places }.replay().marks == [places[0], places[3]]
}
