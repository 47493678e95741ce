// The state of the page, and everything that the player can do to it.
import storage
import ./boat { Position }
import ./expedition { Expedition }
import ./geometry { meter }
import ./marks { Mark }
import ./search { EchoId }
import ./scene { Material }
import ./sight { SightDepth, deepest_sight, shallowest_sight }
import ./sketch
import ./sounds
import ./survey
import ./voyage { Voyage }

// A ping is slowed down to last this long, so that its echoes can be told apart.
pub const ping_time = 1500ms
pub const lowering_time = 2s

live saved = storage.slot("voyage", Voyage {}, on.outside_change: follow_other_tab())

var expedition = Expedition(@saved.value)
pub var position: Position = 30
pub var sight_depth: SightDepth = 15 * meter

// The place in the log of the ping whose trace is shown, and which of its echoes is picked out.
pub var studied = @expedition.hunt.log.size - 1
pub var picked: Int? = none
pub var hidden_voices: List<Material> = []

// When the newest ping was sent, for as long as its wave is spreading.
pub var pinged_at: MonotonicTime? = none

// When the hook last started down, or back up.
pub var hook_moved_at: MonotonicTime? = none

pub live is_lowering = lower_hook.running

// A hook is spent and saved as it starts down, but what it finds isn't shown until it lands.
pub live hunt = if @is_lowering {
  @expedition.hunt.without_hook(@position)
} else {
  @expedition.hunt
}

pub live studied_ping = @hunt.log.get(@studied)
pub live picked_id = @picked.map(echo => EchoId { ping: @studied, echo })
pub live picked_echo = if @picked_id is some(id) { @hunt.echo(id) } else { none }

live arcs = survey.arcs(@hunt.log, @hunt.discounted, @hunt.marks)
pub live set_aside = @arcs.filter(arc => arc.is_set_aside).map(arc => arc.id)

// The newest ping's arcs aren't part of the chart until its wave has passed.
live heard_pings = @hunt.log.size - (if @pinged_at is none { 0 } else { 1 })
pub live heard_arcs = @arcs.filter(arc => arc.id.ping < @heard_pings)

live shown_arcs =
  @arcs.filter(arc => not arc.is_set_aside and not @hidden_voices.has(arc.blip.voice))

pub live settled_arcs = @shown_arcs.filter(arc => arc.id.ping < @heard_pings)
pub live spreading_arcs = @shown_arcs.filter(arc => arc.id.ping == @heard_pings)

// Metal isn't sketched, since finding it is the player's job.
pub live sketches = [Material.mud, Material.stone].map(voice => sketch.of(@heard_arcs, voice))

live sight = Mark { position: @position, depth: @sight_depth }
pub live arcs_in_sight = survey.ringing_through(@heard_arcs, @sight.point())
pub live mark_in_sight = marks.nearest(@hunt.marks, @sight.point())

pub live bells_raised = @expedition.past.bells_with(@hunt)
pub live is_over = @hunt.outcome() != :searching
pub live can_ping = not @is_lowering and @hunt.ping_refusal(@position) is none
pub live can_lower_hook = not @is_lowering and @hunt.hook_refusal(@position) is none
pub live can_toggle_mark = not @is_over and (@mark_in_sight is not none or @hunt.can_mark(@sight))

// Rows as near to a place as the shores allow. The boat stays put while its hook is going down.
pub fn row_to(meters: Int) {
  if not @is_lowering { @position = meters.clamp(1, 99) }
}

pub fn move_sight(depth: Int) { @sight_depth = depth.clamp(shallowest_sight, deepest_sight) }

pub fn go_to(mark: Mark) {
  if not @is_lowering { (@position, @sight_depth) = (mark.position, mark.depth) }
}

pub fn ping() {
  if not catch_up_here() or @is_lowering or not @expedition.ping(@position) { return }
  study(@hunt.log.size - 1)
  sounds.ping(@hunt.log[@studied].echoes, ping_time)
  spread_wave()
  save()
}

action spread_wave() {
  restart if running

  @pinged_at = Clock.monotonic()
  await sleep(ping_time)
  @pinged_at = none
}

pub action lower_hook() {
  skip if running

  if not catch_up_here() or not @expedition.lower_hook(@position) { return }
  save()
  @hook_moved_at = Clock.monotonic()
  await sleep(lowering_time)
  cast = @hunt.cast_from(@position)
  if cast.has_bell { sounds.toll() } else { sounds.knock(cast.struck, 0.25) }
  @hook_moved_at = Clock.monotonic()
}

pub fn study(index: Int) {
  @studied = index
  @picked = none
}

pub fn study_gold() {
  id = survey.next_after(@arcs_in_sight, @picked_id) else return
  (@studied, @picked) = (id.ping, id.echo)
}

pub fn pick_at(voice: Material, range: Int, level: Int) {
  sent = @studied_ping else return
  @picked = survey.echo_at(sent, voice, range, level)
}

// Picks the next echo or the previous one, and goes round at the ends.
pub fn step_echo(step: Int) {
  count = @studied_ping?.echoes.size else 0
  if count == 0 { return }
  from = @picked else (if step > 0 { -1 } else { 0 })
  @picked = (from + step).floor_mod(count)
}

// Once the answers are on show, it's too late to change one's mind.
pub fn toggle_discount() {
  if not catch_up_here() or @is_over { return }
  @expedition.toggle_discount(@picked_id else return)
  save()
}

pub fn toggle_mark() {
  // This is read before catching up, or "Remove mark" could put back one that another tab removed.
  shown = copy @mark_in_sight
  if not catch_up_here() or @is_over { return }
  if shown is some(mark) {
    @expedition.remove_mark(mark)
  } else if not @expedition.add_mark(@sight) {
    return
  }

  save()
}

pub fn show_voice(voice: Material, is_shown: Bool) {
  @hidden_voices.retain(other => other != voice)
  if not is_shown { @hidden_voices.push(voice) }
}

pub fn next_lake() {
  if not catch_up_here() or not @expedition.sail_on() { return }
  show_newest_ping()
  save()
}

fn save() { @saved.set(@expedition.record()) }

// This comes before each move, or its save could overwrite one that this tab hasn't heard of yet.
// It's false if another tab has sailed on, since the move was meant for the lake that was shown.
fn catch_up_here() -> Bool {
  stage = @expedition.stage()
  @saved.read_again()
  @expedition.stage() == stage
}

fn follow_other_tab() {
  // If the save has been erased or damaged, the next move will replace it.
  kept = copy @saved.found else return
  (stage, pings) = (@expedition.stage(), @hunt.log.size)
  if @expedition.follow(kept) is some(fuller) { @saved.set(fuller) }
  if (@expedition.stage(), @hunt.log.size) != (stage, pings) { show_newest_ping() }

  // A hook that's on its way down mustn't land in a different lake.
  if @expedition.stage() != stage { lower_hook.stop() }
}

fn show_newest_ping() {
  @pinged_at = none
  study(@hunt.log.size - 1)
}
