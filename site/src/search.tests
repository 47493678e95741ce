import ./geometry { meter }
import ./lake { lake_count }
import ./outlines { Edge, Shape, Vector, shapes_of }
import ./scene { Material }

fn over_the_bell(search: Search) -> Position { search.lake.crown.x / meter }

test "the log has each new position in the order that it was pinged" (positions: List<Position>) {
  var search = Search(Lake(1)), expected = List<Position>()
  for position in positions {
    is_new = not expected.has(position) and expected.size < 16
    expect search.ping(position) == is_new
    if is_new { expected.push(position) }
  }

  expect search.log.map(ping => ping.position) == expected
}

test "the hooks can still be used once the pings have run out" {
  (number, allowance) = each((1, 16), (2, 12), (6, 9), (7, 7))
  var search = Search(Lake(number))
  for position in 1..=allowance { expect search.ping(position) }
  expect search.ping_refusal(50) == :none_left
  expect search.lower_hook(over_the_bell(search) + 1)
  expect search.outcome() == :raised
}

test "three misses end the search, and a repeated one isn't counted" {
  var search = Search(Lake(1))
  expect search.lower_hook(1) and not search.lower_hook(1) and search.lower_hook(2)
  expect search.outcome() == :searching
  expect search.lower_hook(over_the_bell(search) - 2)
  expect search.outcome() == :lost
  expect not search.lower_hook(over_the_bell(search)) and not search.ping(50)
}

test "the last hook can win" {
  var search = Search(Lake(1))
  expect search.lower_hook(1) and search.lower_hook(2) and search.lower_hook(over_the_bell(search))
  expect search.outcome() == :raised
}

test "only an echo that was heard can be discounted, and it can be restored" {
  var search = Search(Lake(1))
  _ = search.ping(50)
  for (ping, echo) in [(0, 1), (0, 2), (0, 999), (1, 0), (-1, 0), (0, 1)] {
    search.toggle_discount(EchoId { ping, echo })
  }

  expect search.discounted == [EchoId { ping: 0, echo: 2 }]
}

test "a lake allows as many marks as it has weathervanes, and removing one makes room" {
  (number, allowance) = each((1, 1), (2, 2), (6, 3), (7, 4))
  var search = Search(Lake(number))
  for i in 1..=allowance {
    expect search.add_mark(Mark { position: 10 * i, depth: 2000 })
  }

  expect not search.add_mark(Mark { position: 90, depth: 2000 })
  search.remove_mark(Mark { position: 10, depth: 2000 })
  expect search.add_mark(Mark { position: 90, depth: 2000 }) and search.marks.size == allowance
}

test "the bell echoes a miss from up to 10 m away, whatever the hook struck" {
  (number, position, struck, range) = each<(LakeNumber, Position, Material, Int?)>(
    (40, 59, :mud, 403),
    (40, 53, :stone, 904),
    (23, 69, :metal, 834),
    // These are 10.00 m and 10.01 m away, once they're rounded down.
    (10, 75, :mud, 1000),
    (9, 66, :stone, none),
  )
  cast = Search(Lake(number)).cast_from(position)
  expect (cast.struck, cast.echo_range) == (struck, range)
}

// A graze blocks sound too, as in lake 235, where the bell is exactly level with a bridge's deck.
fn is_in_the_way(shape: Shape, leg: Edge) -> Bool {
  shape.blocks(leg) or shape.edges.any(edge => {
    corner = edge.from
    leg.gap_to(corner) < 1e-7 and corner != leg.from and corner != leg.to
  })
}

// The model works in floats, on the outlines that are drawn.
test "in every lake, the bell echoes just the near misses that have open water to its top" {
  search = Search(Lake(each(1..=lake_count)))
  shapes = shapes_of(search.lake.scene)
  top = Vector.of(search.lake.crown.fine())
  for position in 1..=99 {
    cast = search.cast_from(position)
    stop = Vector { x: F64(100 * position), y: F64(cast.depth) }
    gap = (stop.gap_to(top) + 1e-7).floor()
    is_heard = not cast.has_bell
      and gap <= 1000.0
      and not shapes.any(shape => is_in_the_way(shape, Edge(stop, top)))
    expect cast.echo_range.map(range => F64(range)) == (if is_heard { some(gap) } else { none })
  }
}
