import ./lake { Lake }
import ./search { Search }

test "the arcs of every ping that hears the bell agree on it, until they're discounted" {
  var hunt = Search(Lake(1))
  for position in [50, 62, 56] { _ = hunt.ping(position) }
  agreeing = ringing_through(arcs(hunt.log, []), hunt.lake.crown)
  expect agreeing.map(arc => (Int(arc.center), arc.blip.range))
    == [(50, 3171), (62, 3171), (56, 3114)]

  fewer = arcs(hunt.log, [agreeing[1].id])
  expect fewer.size == hunt.log.sum(ping => ping.echoes.size) - 1
  expect ping_count(ringing_through(fewer, hunt.lake.crown)) == 2

  // A ping can't agree with itself.
  expect ping_count([agreeing[0], agreeing[0]]) == 1
}
