// The ping whose trace is open, and the echo that's picked on it.
import ./arcs
import ./game
import ./playback
import ./scene { Material }
import ./search { EchoId }
import ./survey

// Until the player chooses a ping, the newest is open.
var chosen_index: Int? = none
pub live ping_index = @chosen_index else (game.hunt.log.size - 1)
pub live ping = game.hunt.log.get(@ping_index)

var echo_index: Int? = none
pub live picked_id = @echo_index.map(echo => EchoId { ping: @ping_index, echo })
pub live picked_echo = if @picked_id is some(id) { game.hunt.echo(id) } else { none }

pub fn show_ping(index: Int) { (@chosen_index, @echo_index) = (index, none) }

// This is for when the log has changed, so any wave that's still spreading is another ping's.
pub fn show_newest_ping() {
  playback.end_wave()
  (@chosen_index, @echo_index) = (none, none)
}

pub fn pick_gold_at_sight() {
  id = survey.next_after(arcs.at_sight, @picked_id) else return
  (@chosen_index, @echo_index) = (id.ping, id.echo)
}

pub fn pick_at(voice: Material, range: Int, level: Int) {
  sent = @ping else return
  @echo_index = survey.echo_at(sent, voice, range, level)
}

// Picks the next echo or the previous one, and goes round at the ends.
pub fn step_echo(step: Int) {
  count = @ping?.echoes.size else 0
  if count == 0 { return }
  from = @echo_index else (if step > 0 { -1 } else { 0 })
  @echo_index = (from + step).floor_mod(count)
}
