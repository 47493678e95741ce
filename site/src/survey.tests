import ./lake { LakeNumber }
import ./samples { pinged, seven_pings }

test "the arcs of every ping that hears the bell agree on it, until they're discounted" {
  hunt = pinged(1, [50, 62, 56])
  agreeing = ringing_through(arcs(hunt.log, [], []), hunt.lake.crown)
  expect agreeing.map(arc => (Int(arc.center), arc.blip.range))
    == [(50, 3171), (62, 3171), (56, 3114)]

  fewer = arcs(hunt.log, [agreeing[1].id], [])
  expect fewer.size == hunt.log.sum(ping => ping.echoes.size) - 1
  expect ping_count(ringing_through(fewer, hunt.lake.crown)) == 2

  // A ping can't agree with itself.
  expect ping_count([agreeing[0], agreeing[0]]) == 1
}

// How many of lake 40's gold arcs are charted with these marks, and how many arcs are set aside.
fn gold_with(places: [(Int, Int)]) -> (Int, Int) {
  found = arcs(pinged(40, seven_pings).log, [], places.map(((position, depth)) => Mark {
    position,
    depth,
  }))

  (
    found.count(arc => arc.blip.voice == :metal and not arc.is_set_aside),
    found.count(arc => arc.is_set_aside),
  )
}

expect gold_with([]) == (50, 0)
expect gold_with([(70, 1550), (26, 1890), (89, 2120), (39, 2410)]) == (26, 24)
expect gold_with([(39, 2410), (54, 3900)]) == (40, 10)

test "a mark sets aside an arc from 40 cm away, and no further" {
  hunt = pinged(1, [86])

  // The vane's arc passes 15.2 m under the boat, and the stone eaves' 22.3 m.
  for (depth, set_aside) in [(1479, 0), (1480, 1), (1560, 1), (1561, 0), (2230, 0)] {
    found = arcs(hunt.log, [], [Mark { position: 86, depth }])
    expect found.count(arc => arc.is_set_aside) == set_aside
  }
}

test "a ping with both a charted arc and a set-aside one counts as charted" {
  [first, second, ..] =
    arcs(pinged(40, seven_pings).log, [], []) else panic("the first ping has many echoes")
  aside = Arc { ..second, is_set_aside: true }
  expect agreement([first, aside]) == Agreement { charted: 1, set_aside: 0 }
  expect agreement([aside, aside]) == Agreement { charted: 0, set_aside: 1 }
}

// Points along one side of a blip, from its foot to its top, on the curve that the recorder draws.
// Each has its distance from the blip's middle, and its height.
fn flank(blip: Blip) -> List<(F64, F64)> {
  List.filled_by(21, i => {
    t = F64(i) / 20.0
    (inward, up) = (3.0 * t * (1.0 - t) + 2.0 * t * t * t, t * t * (3.0 - 2.0 * t))
    (F64(blip.blur) * (2.0 - inward), F64(blip.height()) * up)
  })
}

// This is generous by up to one step of the flank, which is about two pixels.
fn is_drawn_at(blip: Blip, range: Int, level: Int) -> Bool {
  points = flank(blip)
  step = points.find_where(((_, height)) => height + 3.0 >= F64(level)) else return false
  F64((range - blip.range).abs()) <= points[max(step - 1, 0)].0
}

test "pointing inside any blip picks one that's drawn there" (number: LakeNumber, from: Position) {
  ping = pinged(number, [from]).log[0]
  for echo in ping.echoes {
    for (offset, height) in flank(echo.blip).filter(((_, height)) => height >= 8.0) {
      for side in [-1, 1] {
        range = echo.blip.range + side * offset.floor().to_int_clamped()
        for level in [2, height.to_int_clamped() - 4] {
          picked = echo_at(ping, echo.blip.voice, range, level) else panic("nothing was picked")
          expect ping.echoes[picked].blip.voice == echo.blip.voice
          expect is_drawn_at(ping.echoes[picked].blip, range, level)
        }
      }
    }
  }
}
