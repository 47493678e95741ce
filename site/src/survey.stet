// What the chart can make of the log. Arcs hold only blips, so they can't give the scene away.
import ./boat { Position, afloat }
import ./echoes { Blip }
import ./geometry { Point, distance }
import ./marks { Mark }
import ./scene { Material }
import ./search { EchoId, Ping }

// All the places that an echo could have come from, if it bounced once.
pub data Arc { id: EchoId, center: Position, blip: Blip, is_set_aside: Bool = false }

// There's an arc for each echo that hasn't been discounted, and it's either charted or set aside.
pub fn arcs(log: [Ping], discounted: [EchoId], marks: [Mark]) -> List<Arc> {
  claim every arc in result {
    arc.is_set_aside == any mark in marks { arc.rings_at(mark.point()) }
  }

  claim every arc in result { not discounted.has(arc.id) }
  claim every arc in result { is_logged(arc, log) }
  claim every i, ping in log {
    every j in 0..ping.echoes.size {
      is_accounted_for(EchoId { ping: i, echo: j }, result, discounted)
    }
  }

  var found = List<Arc>()
  for i, ping in log {
    for j, echo in ping.echoes {
      id = EchoId { ping: i, echo: j }
      if not discounted.has(id) {
        arc = Arc { id, center: ping.position, blip: echo.blip }
        found.push(Arc { ..arc, is_set_aside: marks.any(mark => arc.rings_at(mark.point())) })
      }
    }
  }

  found
}

// No echo is both charted and set aside, and the order of the marks and discounts has no say in
// which it is.
pub proof fn order_never_matters(
  log: [Ping],
  discounted: [EchoId],
  marks: [Mark],
  other_discounted: [EchoId],
  other_marks: [Mark],
) {
  require every id: EchoId { discounted.has(id) == other_discounted.has(id) }
  require every mark: Mark { marks.has(mark) == other_marks.has(mark) }

  spec ours = arcs(log, discounted, marks)
  spec theirs = arcs(log, other_discounted, other_marks)
  claim every arc in ours { theirs.has(arc) }
  claim every arc in ours {
    every other in theirs {
      if arc.id == other.id { arc == other }
    }
  }
}

// The arc has its own echo's blip, and is centered on the place that the ping was sent from.
spec fn is_logged(arc: Arc, log: [Ping]) -> Bool {
  ping = log.get(arc.id.ping) else return false
  ping.position == arc.center and ping.echoes.get(arc.id.echo)?.blip == arc.blip
}

spec fn is_accounted_for(id: EchoId, all_arcs: [Arc], discounted: [EchoId]) -> Bool {
  discounted.has(id) or any arc in all_arcs { arc.id == id }
}

// Any two arcs may cross, so it takes three to mean something.
pub const convincing = 3

// An arc counts as passing through a point if it comes within this many centimeters.
const near_enough = 40

pub fn ringing_through(candidates: [Arc], point: Point) -> List<Arc> {
  candidates.filter(arc => arc.rings_at(point))
}

// The sight and the marks both go by this.
fn Arc.rings_at(self, point: Point) -> Bool {
  claim result
    == (@blip.voice == :metal
      and -40 <= distance(afloat(@center), point.fine()) - @blip.range <= 40)

  @blip.voice == :metal
    and (distance(afloat(@center), point.fine()) - @blip.range).abs() <= near_enough
}

// How many pings have a charted arc in some place, and how many others have only set-aside ones.
pub data Agreement { charted: Int, set_aside: Int }

pub fn agreement(meeting: [Arc]) -> Agreement {
  charted = ping_count(meeting.filter(arc => not arc.is_set_aside))
  Agreement { charted, set_aside: ping_count(meeting) - charted }
}

fn ping_count(meeting: [Arc]) -> Int { Set.of(meeting.map(arc => arc.id.ping)).size }

// The first of these arcs after the picked echo, or else the very first. A ping's echoes are logged
// earliest first, so the order is by ping and then by delay.
pub fn next_after(meeting: [Arc], picked: EchoId?) -> EchoId? {
  claim (result is none) == meeting.is_empty()
  claim if result is some(next) {
    any arc in meeting { arc.id == next }
  }

  claim if result is some(next) {
    if any arc in meeting { is_after(arc.id, picked) } {
      is_after(next, picked)
        and every arc in meeting { not (is_after(arc.id, picked) and is_after(next, arc.id)) }
    } else {
      every arc in meeting { not is_after(next, arc.id) }
    }
  }

  meeting.min_by(arc => {
    is_passed = picked is some(from) and (arc.id.ping, arc.id.echo) <= (from.ping, from.echo)
    (is_passed, arc.id.ping, arc.id.echo)
  })?.id
}

spec fn is_after(id: EchoId, other: EchoId?) -> Bool {
  other is some(from) and (id.ping > from.ping or (id.ping == from.ping and id.echo > from.echo))
}

// Which of a ping's echoes is meant by a point in one voice's lane of the trace. A blip that's
// drawn there comes before one that's only nearer, since a ghost's may spread round the bell's.
pub fn echo_at(ping: Ping, voice: Material, range: Int, level: Int) -> Int? {
  in_voice = arcs([ping], [], []).filter(arc => arc.blip.voice == voice)
  in_voice.min_by(
    arc => (not covers(arc.blip, range, level), (arc.blip.range - range).abs())
  )?.id.echo
}

// Two parabolas follow each side of the hump that the recorder draws, to within a pixel.
fn covers(blip: Blip, range: Int, level: Int) -> Bool {
  offset = F64((range - blip.range).abs()) / F64(blip.blur)
  share = if offset < 1.0 {
    1.0 - offset * offset / 2.0
  } else {
    (2.0 - offset) * (2.0 - offset) / 2.0
  }

  offset < 2.0 and F64(level) <= share * F64(blip.height())
}
