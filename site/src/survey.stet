// What the chart can make of the log. It sees only blips, so it can't give the hidden scene away.
import ./boat { Position }
import ./echoes { Blip }
import ./search { EchoId, Ping }

// All the places that an echo could have come from, if it bounced once.
pub data Arc { id: EchoId, center: Position, blip: Blip }

// There's an arc for each echo that hasn't been discounted.
pub fn arcs(log: [Ping], discounted: [EchoId]) -> List<Arc> {
  claim every arc in result { not discounted.has(arc.id) }

  var found = List<Arc>()
  for i, ping in log {
    for j, echo in ping.echoes {
      id = EchoId { ping: i, echo: j }
      if not discounted.has(id) {
        found.push(Arc { id, center: ping.position, blip: echo.blip })
      }
    }
  }

  found
}
