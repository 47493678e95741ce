// The state of the page, and everything that the player can do to it.
import ./boat { Position }
import ./geometry { meter }
import ./marks { Mark }
import ./playback
import ./saving
import ./search { EchoId }
import ./scene { Material }
import ./sight { SightDepth, deepest_sight, shallowest_sight }
import ./sketch
import ./survey

pub var position: Position = 30
pub var sight_depth: SightDepth = 15 * meter

// The index of the ping that the player has chosen from the log, and of its picked echo.
var chosen_ping: Int? = none
pub var picked: Int? = none
pub var hidden_voices: List<Material> = []

// A hook is spent and saved as it starts down, but what it finds isn't shown until it lands.
pub live hunt = if playback.is_lowering {
  saving.hunt.without_hook(@position)
} else {
  saving.hunt
}

pub live studied = @chosen_ping else (@hunt.log.size - 1)
pub live studied_ping = @hunt.log.get(@studied)
pub live picked_id = @picked.map(echo => EchoId { ping: @studied, echo })
pub live picked_echo = if @picked_id is some(id) { @hunt.echo(id) } else { none }

live arcs = survey.arcs(@hunt.log, @hunt.discounted, @hunt.marks)
pub live set_aside = @arcs.filter(arc => arc.is_set_aside).map(arc => arc.id)

// The newest ping's arcs aren't part of the chart until its wave has passed.
live heard_pings = @hunt.log.size - (if playback.pinged_at is none { 0 } else { 1 })
pub live heard_arcs = @arcs.filter(arc => arc.id.ping < @heard_pings)

live shown_arcs =
  @arcs.filter(arc => not arc.is_set_aside and not @hidden_voices.has(arc.blip.voice))

pub live settled_arcs = @shown_arcs.filter(arc => arc.id.ping < @heard_pings)
pub live spreading_arcs = @shown_arcs.filter(arc => arc.id.ping == @heard_pings)

// Metal isn't sketched, since finding it is the player's job.
pub live sketches = [Material.mud, Material.stone].map(voice => sketch.of(@heard_arcs, voice))

live sight = Mark { position: @position, depth: @sight_depth }
pub live arcs_in_sight = survey.ringing_through(@heard_arcs, @sight.point())
pub live mark_in_sight = marks.nearest(@hunt.marks, @sight.point())

pub live bells_raised = saving.past.bells_with(@hunt)
pub live is_over = @hunt.outcome() != :searching
pub live can_ping = not playback.is_lowering and @hunt.ping_refusal(@position) is none
pub live can_lower_hook = not playback.is_lowering and @hunt.hook_refusal(@position) is none
pub live can_toggle_mark = not @is_over and (@mark_in_sight is not none or @hunt.can_mark(@sight))

// Rows as near to a place as the shores allow. The boat stays put while its hook is going down.
pub fn row_to(meters: Int) {
  if not playback.is_lowering { @position = meters.clamp(1, 99) }
}

pub fn move_sight(depth: Int) { @sight_depth = depth.clamp(shallowest_sight, deepest_sight) }

pub fn go_to(mark: Mark) {
  if not playback.is_lowering { (@position, @sight_depth) = (mark.position, mark.depth) }
}

pub fn ping() {
  if not saving.catch_up_here() or playback.is_lowering or not saving.make(:ping(@position)) { return }
  show_newest_ping()
  playback.spread_wave(@hunt.log[@studied].echoes)
}

pub fn lower_hook() {
  if playback.is_lowering or not saving.catch_up_here() { return }
  if saving.make(:lower_hook(@position)) { playback.sink_hook(@position) }
}

pub fn study(index: Int) {
  @chosen_ping = index
  @picked = none
}

pub fn study_gold() {
  id = survey.next_after(@arcs_in_sight, @picked_id) else return
  (@chosen_ping, @picked) = (id.ping, id.echo)
}

pub fn pick_at(voice: Material, range: Int, level: Int) {
  sent = @studied_ping else return
  @picked = survey.echo_at(sent, voice, range, level)
}

// Picks the next echo or the previous one, and goes round at the ends.
pub fn step_echo(step: Int) {
  count = @studied_ping?.echoes.size else 0
  if count == 0 { return }
  from = @picked else (if step > 0 { -1 } else { 0 })
  @picked = (from + step).floor_mod(count)
}

// Once the answers are on show, it's too late to change one's mind.
pub fn toggle_discount() {
  if not saving.catch_up_here() or @is_over { return }
  _ = saving.make(:toggle_discount(@picked_id else return))
}

pub fn toggle_mark() {
  // This is read before catching up, or "Remove mark" could put back one that another tab removed.
  shown = copy @mark_in_sight
  if not saving.catch_up_here() or @is_over { return }
  _ = saving.make(if shown is some(mark) { :remove_mark(mark) } else { :add_mark(@sight) })
}

pub fn show_voice(voice: Material, is_shown: Bool) {
  @hidden_voices.retain(other => other != voice)
  if not is_shown { @hidden_voices.push(voice) }
}

pub fn next_lake() {
  if saving.catch_up_here() and saving.make(:sail_on) { show_newest_ping() }
}

pub fn show_newest_ping() {
  playback.end_wave()
  @chosen_ping = none
  @picked = none
}
