// Plays out a ping or a hook that has already been saved: its sounds, and the clock that its
// animation goes by.
import ./boat { Position }
import ./echoes { Echo }
import ./saving
import ./sounds

// A ping is slowed down to last this long, so that its echoes can be told apart.
pub const ping_time = 1500ms
pub const lowering_time = 2s

// When the newest ping was sent, for as long as its wave is spreading.
pub var pinged_at: MonotonicTime? = none

// When the hook last started down.
pub var lowered_at: MonotonicTime? = none

// When it last started back up, with or without the bell.
pub var hauled_at: MonotonicTime? = none

pub live is_lowering = sink_hook.running

pub action spread_wave(heard: List<Echo>) {
  restart if running

  sounds.ping(heard, ping_time)
  @pinged_at = Clock.monotonic()
  await sleep(ping_time)
  end_wave()
}

pub fn end_wave() { @pinged_at = none }

pub action sink_hook(position: Position) {
  skip if running

  @lowered_at = Clock.monotonic()
  await sleep(lowering_time)
  cast = saving.hunt.cast_from(position)
  if cast.has_bell { sounds.toll() } else { sounds.knock(cast.struck, 0.25) }
  @hauled_at = Clock.monotonic()
}

// A hook that's stopped on its way down never lands, and counts as hauled from when it set out.
pub fn abandon_hook() {
  if not @is_lowering { return }
  sink_hook.stop()
  @hauled_at = @lowered_at
}
