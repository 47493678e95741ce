// Which of the log's arcs are counted, which are sketched and which are drawn.
import ./game
import ./helm
import ./playback
import ./scene { Material }
import ./sketch
import ./survey

pub var hidden_voices: List<Material> = []

live undiscounted = survey.arcs(game.hunt.log, game.hunt.discounted, game.hunt.marks)
pub live set_aside_ids = @undiscounted.filter(arc => arc.is_set_aside).map(arc => arc.id)

// The newest ping isn't finished until its wave has passed.
live finished_pings = game.hunt.log.size - (if playback.pinged_at is none { 0 } else { 1 })

// The sight, the list of marks and the sketch go by these, even if they're hidden or set aside.
pub live counted = @undiscounted.filter(arc => arc.id.ping < @finished_pings)
pub live at_sight = survey.ringing_through(@counted, helm.sight_point)

// Metal isn't sketched, since finding it is the player's job.
pub live sketches = [Material.mud, Material.stone].map(voice => sketch.of(@counted, voice))

live drawn =
  @undiscounted.filter(arc => not arc.is_set_aside and not @hidden_voices.has(arc.blip.voice))

pub live drawn_still = @drawn.filter(arc => arc.id.ping < @finished_pings)
pub live drawn_by_wave = @drawn.filter(arc => arc.id.ping == @finished_pings)

pub fn show_voice(voice: Material, is_shown: Bool) {
  @hidden_voices.retain(other => other != voice)
  if not is_shown { @hidden_voices.push(voice) }
}
