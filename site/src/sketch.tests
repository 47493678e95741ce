import random
import ./boat { Position }
import ./echoes { Blip }
import ./lake { LakeNumber }
import ./outlines { Vector }
import ./samples { pinged, seven_pings }
import ./scene { Spot }
import ./search { EchoId }

fn arc(center: Int, range: Int, voice: Material = :stone) -> Arc {
  Arc {
    id: EchoId { ping: center, echo: 0 },
    center,
    blip: Blip { range, voice, loudness: 50, blur: 20 },
  }
}

expect of([], :mud).fixes.is_empty()

test "it takes three arcs of one voice to fix a point" {
  // These all pass through the point that's 50 m along and 24 m down.
  (west, above, east) = (arc(32, 3000), arc(50, 2400), arc(60, 2600))
  [fix] = of([west, above, east], :stone).fixes else panic("there should be one fix")
  expect fix.x.is_near(5000.0, 3.0) and fix.y.is_near(2400.0, 3.0)
  expect of([west, east], :stone).fixes.is_empty()
  expect of([west, arc(50, 2420), east], :stone).fixes.is_empty()
  expect of([west, arc(50, 2400, voice: :mud), east], :stone).fixes.is_empty()
}

type Depth = Int where 10 <= it <= 40

// Some of the pings in earshot hear the point. The rest, near or far, hear only something else.
test "a point needs three arcs, and one more for each 7 pings within 60 m, or 14 for mud" (
  x: Position,
  depth: Depth,
  seed: Int,
) {
  (voice, pings_per_arc) = each((Material.stone, 7), (Material.mud, 14))
  var centers = List.filled_by(16, i => 3 + 6 * i), rng = random.new(seed)
  rng.shuffle(edit centers)
  for hearing in 2..=5 {
    var arcs = List<Arc>(), in_earshot = 0
    for center in centers {
      range = (10_000 * ((center - x) * (center - x) + depth * depth)).isqrt()

      // Arcs place a point only to a few centimeters, so this one could be on either side of 60 m.
      if (range - 6000).abs() < 10 { continue }
      if range < 6000 { in_earshot += 1 }
      is_heard = range < 6000 and in_earshot <= hearing
      arcs.push(arc(center, if is_heard { range } else { 100 }, voice: voice))
      is_fixed = of(arcs, voice).fixes.any(fix => fix.y > 900.0)
      expect is_fixed == (min(hearing, in_earshot) >= 3 + in_earshot / pings_per_arc)
    }
  }
}

test "a seventh ping has a say from 59.2 m away, and none from 60.8 m" {
  // The first three pass through the point that's 50 m along and 36 m down.
  six = [arc(23, 4500), arc(50, 3600), arc(65, 3900), arc(30, 100), arc(40, 100), arc(60, 100)]
  expect of(six + [arc(97, 100)], :stone).fixes.is_empty()
  expect of(six + [arc(99, 100)], :stone).fixes.size == 1
}

fn is_on(fix: Fix, corner: Spot) -> Bool {
  Vector.of(corner.point).gap_to(Vector { x: fix.x, y: fix.y }) < 50.0
}

test "six even pings fix nine in ten of the corners that three of them hear, and invent few" {
  voice = each(Material.mud, Material.stone)
  var fixes = 0, invented = 0, audible = 0, missed = 0
  for number in 1..=20 {
    hunt = pinged(number, [14, 28, 42, 56, 70, 84])
    corners = hunt.lake.scene.corners.filter(corner => corner.material == voice)
    found = of(survey.arcs(hunt.log, [], []), voice).fixes
    fixes += found.size
    invented += found.count(fix => not corners.any(corner => is_on(fix, corner)))
    for corner in corners {
      if hunt.log.count(ping => ping.echoes.any(echo => echo.route == :once(corner))) < 3 {
        continue
      }

      audible += 1
      if not found.any(fix => is_on(fix, corner)) { missed += 1 }
    }
  }

  expect audible > 100 and missed <= audible / 10 and invented <= fixes / 7
}

fn roofs(number: LakeNumber, positions: [Position]) -> Sketch {
  of(survey.arcs(pinged(number, positions).log, [], []), :stone)
}

// The point that's sketched at a place in meters, to the nearest tenth.
fn Sketch.fix_at(self, x: F64, y: F64) -> Fix? {
  @fixes.first_where(fix => fix.x.is_near(100.0 * x, 10.0) and fix.y.is_near(100.0 * y, 10.0))
}

test "the roof under a vane in lake 7 outlasts a ping from over 70 m away" {
  drawing = roofs(7, seven_pings[..each(6, 7)])
  corners = [(18.5, 21.9), (22.0, 19.7), (25.5, 21.9)].filter_map(((x, y)) => drawing.fix_at(x, y))
  expect corners.size == 3
  for i in 1..3 { expect drawing.strokes.has((corners[i - 1], corners[i])) }
}

test "the ridges under vanes in lakes 18 and 22 are sketched, from either direction" {
  positions = if each(false, true) { seven_pings.reversed() } else { seven_pings }
  expect roofs(18, positions).fix_at(11.0, 21.0) is not none
  expect roofs(22, positions).fix_at(83.0, 16.8) is not none
}
