// Turns arcs into a picture. A point is fixed where enough arcs of one voice cross exactly, and
// neighboring points are joined into slopes and roofs. It's a guess, and ghosts can fool it.
import ./geometry { meter }
import ./scene { Material, bedrock, lake_width }
import ./survey { Arc }

// A place in centimeters, as in a Point.
pub data Fix { x: F64, y: F64 }

pub data Sketch { voice: Material, fixes: List<Fix>, strokes: List<(Fix, Fix)> }

// The radii, in rising order, of one ping's arcs that no fix has explained yet.
data Fan { center: F64, radii: List<F64> }

const tolerance = 1.5

// Arcs from pings that are closer than this cross at too fine an angle to fix a point.
const shortest_baseline = 4.0 * F64(meter)

pub fn of(arcs: [Arc], voice: Material) -> Sketch {
  fans = fans_of(arcs, voice)
  fixes = find_fixes(fans, arcs_needed(voice, fans.size)).sorted_by(fix => fix.x)
  Sketch { voice, fixes, strokes: join(fixes, longest_stroke(voice)) }
}

// With more pings, more arcs meet by chance, and stone has about twice as many arcs as mud.
fn arcs_needed(voice: Material, pings: Int) -> Int {
  3 + pings / (if voice == :mud { 14 } else { 7 })
}

fn fans_of(arcs: [Arc], voice: Material) -> List<Fan> {
  var radii = Map<Int, List<F64>>()
  for arc in arcs {
    // A range is rounded down, so the truth is half a centimeter more on average.
    if arc.blip.voice == voice {
      radii.get_or_insert(arc.center, []).push(F64(arc.blip.range) + 0.5)
    }
  }

  radii.map((center, list) => Fan { center: F64(center * meter), radii: list })
}

// The best supported crossings go first, and use up their arcs. That leaves few arcs to meet by
// chance.
fn find_fixes(take fans: List<Fan>, needed: Int) -> List<Fix> {
  var candidates = List<(Fix, Int)>()
  for fix in crossings(fans) {
    count = support(fans, fix)
    if count >= needed { candidates.push((fix, count)) }
  }

  candidates.sort_by(((_, count)) => -count)
  var fixes = List<Fix>()
  for (fix, _) in candidates {
    if support(fans, fix) < needed { continue }
    fixes.push(fix)
    for edit fan in fans {
      if fan.arc_through(fix) is some(i) { _ = fan.radii.remove(i) }
    }
  }

  fixes
}

fn crossings(fans: [Fan]) -> List<Fix> {
  var found = List<Fix>()
  for west in fans {
    for east in fans {
      if east.center - west.center >= shortest_baseline { west.cross(east, edit found) }
    }
  }

  found
}

fn Fan.cross(self, east: Fan, edit found: List<Fix>) {
  baseline = east.center - @center
  for near in @radii {
    for far in east.radii {
      along = (near * near - far * far + baseline * baseline) / (2.0 * baseline)
      if along.abs() >= near { continue }
      fix = Fix { x: @center + along, y: (near * near - along * along).sqrt() }
      if 0.0 < fix.x < F64(lake_width) and fix.y < F64(bedrock) { found.push(fix) }
    }
  }
}

fn support(fans: [Fan], fix: Fix) -> Int { fans.count(fan => fan.arc_through(fix) is not none) }

fn Fan.arc_through(self, fix: Fix) -> Int? {
  across = fix.x - @center
  radius = (across * across + fix.y * fix.y).sqrt()
  i = @radii.partition_point(other => other < radius - tolerance)
  if i < @radii.size and @radii[i] <= radius + tolerance { i } else { none }
}

fn longest_stroke(voice: Material) -> F64 {
  F64(if voice == :mud { 15 * meter } else { 6 * meter })
}

fn join(fixes: [Fix], longest: F64) -> List<(Fix, Fix)> {
  var strokes = List<(Fix, Fix)>()
  for i in 1..fixes.size {
    (from, to) = (fixes[i - 1], fixes[i])
    if (to.x - from.x).hypot(to.y - from.y) <= longest { strokes.push((from, to)) }
  }

  strokes
}
