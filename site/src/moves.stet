// The moves that change a search, and when each is offered.
import ./game
import ./helm
import ./marks { Mark }
import ./playback
import ./saving { catch_up_here }
import ./study

pub live mark_at_sight = marks.nearest(game.hunt.marks, helm.sight_point)

pub live can_ping = not playback.is_lowering and game.hunt.ping_refusal(helm.position) is none
pub live can_lower_hook = not playback.is_lowering and game.hunt.hook_refusal(helm.position) is none

pub live can_toggle_mark =
  not game.is_over and (@mark_at_sight is not none or game.hunt.can_mark(helm.sight_point))

pub fn ping() {
  if not catch_up_here() or playback.is_lowering or not saving.make(:ping(helm.position)) { return }
  study.show_newest_ping()
  playback.spread_wave(game.hunt.log[study.ping_index].echoes)
}

pub fn lower_hook() {
  if playback.is_lowering or not catch_up_here() { return }
  if saving.make(:lower_hook(helm.position)) { playback.sink_hook(helm.position) }
}

// Once the answers are on show, it's too late to change one's mind.
pub fn toggle_discount() {
  if not catch_up_here() or game.is_over { return }
  _ = saving.make(:toggle_discount(study.picked_id else return))
}

pub fn toggle_mark() {
  // This is read before catching up, or "Remove mark" could put back one that another tab removed.
  shown = copy @mark_at_sight
  if not catch_up_here() or game.is_over { return }
  _ = saving.make(match shown {
    some(mark) => :remove_mark(mark)
    none => :add_mark(Mark { position: helm.position, depth: helm.sight_depth })
  })
}

pub fn next_lake() {
  if catch_up_here() and saving.make(:sail_on) { study.show_newest_ping() }
}
