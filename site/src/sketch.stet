// Turns arcs into a picture. A point is fixed where enough arcs of one voice cross exactly, and
// neighboring points are joined into slopes and roofs. It's a guess, and ghosts can fool it.
import ./echoes { longest_range }
import ./geometry { meter }
import ./scene { Material, bedrock, lake_width }
import ./survey { Arc }

// A place in centimeters, as in a Point.
pub data Fix { x: F64, y: F64 }

pub data Sketch { voice: Material, fixes: List<Fix>, strokes: List<(Fix, Fix)> }

// The radii, in rising order, of one ping's arcs that no fix has explained yet.
data Fan { center: F64, radii: List<F64> }

// An arc supports a point if it passes within this many centimeters. That allows half a centimeter
// of rounding for its own range, and as much for each of the two arcs that cross there.
const tolerance = 1.5

const fewest_arcs = 3

// Arcs from pings that are closer than this cross at too fine an angle to fix a point.
const shortest_baseline = 4.0 * F64(meter)

pub fn of(arcs: [Arc], voice: Material) -> Sketch {
  fixes = find_fixes(fans_of(arcs, voice), voice).sorted_by(fix => fix.x)
  Sketch { voice, fixes, strokes: join(fixes, longest_stroke(voice)) }
}

// With more pings in earshot, more arcs meet by chance, and stone has about twice as many as mud.
fn arcs_needed(fans: [Fan], fix: Fix, voice: Material) -> Int {
  pings = fans.count(fan => fan.distance_to(fix) <= F64(longest_range))
  fewest_arcs + pings / (if voice == :mud { 14 } else { 7 })
}

// A ping that's more than 60 m from a point has no say in how many arcs that point needs, wherever
// it comes among the others.
pub proof fn far_pings_have_no_say(
  before: [Fan],
  far: Fan,
  after: [Fan],
  fix: Fix,
  voice: Material,
) {
  spec across = fix.x - far.center

  require (across * across + fix.y * fix.y).sqrt() > 6000.0
  require before.size + after.size < Size.max_items()

  claim arcs_needed(before + [far] + after, fix, voice) == arcs_needed(before + after, fix, voice)
}

fn fans_of(arcs: [Arc], voice: Material) -> List<Fan> {
  var radii = Map<Int, List<F64>>()
  for arc in arcs {
    // A range is rounded down, so the truth is half a centimeter more on average.
    if arc.blip.voice == voice {
      radii.get_or_insert(arc.center, []).push(F64(arc.blip.range) + 0.5)
    }
  }

  radii.map((center, list) => Fan { center: F64(center * meter), radii: list })
}

// The best supported crossings go first, and use up their arcs. That leaves few arcs to meet by
// chance.
fn find_fixes(take fans: List<Fan>, voice: Material) -> List<Fix> {
  var candidates = List<(Fix, Int)>()
  for fix in crossings(fans) {
    count = support(fans, fix)

    // The first test is only a shortcut, since most crossings have just their own two arcs.
    if count >= fewest_arcs and count >= arcs_needed(fans, fix, voice) {
      candidates.push((fix, count))
    }
  }

  candidates.sort_by(((_, count)) => -count)
  var fixes = List<Fix>()
  for (fix, _) in candidates {
    if support(fans, fix) < arcs_needed(fans, fix, voice) { continue }
    fixes.push(fix)
    for edit fan in fans {
      if fan.arc_through(fix) is some(i) { _ = fan.radii.remove(i) }
    }
  }

  fixes
}

fn crossings(fans: [Fan]) -> List<Fix> {
  var found = List<Fix>()
  for west in fans {
    for east in fans {
      if east.center - west.center >= shortest_baseline { west.cross(east, edit found) }
    }
  }

  found
}

fn Fan.cross(self, east: Fan, edit found: List<Fix>) {
  baseline = east.center - @center
  for near in @radii {
    for far in east.radii {
      along = (near * near - far * far + baseline * baseline) / (2.0 * baseline)
      if along.abs() >= near { continue }
      fix = Fix { x: @center + along, y: (near * near - along * along).sqrt() }
      if 0.0 < fix.x < F64(lake_width) and fix.y < F64(bedrock) { found.push(fix) }
    }
  }
}

fn support(fans: [Fan], fix: Fix) -> Int { fans.count(fan => fan.arc_through(fix) is not none) }

fn Fan.distance_to(self, fix: Fix) -> F64 {
  across = fix.x - @center
  (across * across + fix.y * fix.y).sqrt()
}

fn Fan.arc_through(self, fix: Fix) -> Int? {
  radius = @distance_to(fix)
  i = @radii.partition_point(other => other < radius - tolerance)
  if i < @radii.size and @radii[i] <= radius + tolerance { i } else { none }
}

fn longest_stroke(voice: Material) -> F64 {
  F64(if voice == :mud { 15 * meter } else { 6 * meter })
}

fn join(fixes: [Fix], longest: F64) -> List<(Fix, Fix)> {
  var strokes = List<(Fix, Fix)>()
  for i in 1..fixes.size {
    (from, to) = (fixes[i - 1], fixes[i])
    if (to.x - from.x).hypot(to.y - from.y) <= longest { strokes.push((from, to)) }
  }

  strokes
}
