// Keeps the expedition, saves each move, and follows the moves that other tabs save.
import storage
import ./boat { Position }
import ./expedition { Expedition }
import ./marks { Mark }
import ./playback
import ./search { EchoId }
import ./study
import ./voyage { Voyage }

pub type Move =
  | ping(Position)
  | lower_hook(Position)
  | toggle_discount(EchoId)
  | add_mark(Mark)
  | remove_mark(Mark)
  | sail_on

live saved = storage.slot("voyage", Voyage {}, on.outside_change: follow_other_tab())

var expedition = Expedition(@saved.value)
pub live hunt = @expedition.hunt
pub live past = @expedition.past

// Makes a move and saves it at once, or returns false if it's refused.
pub fn make(move: Move) -> Bool {
  match move {
    :ping(position) => if not @expedition.ping(position) { return false }
    :lower_hook(position) => if not @expedition.lower_hook(position) { return false }
    :toggle_discount(id) => @expedition.toggle_discount(id)
    :add_mark(mark) => if not @expedition.add_mark(mark) { return false }
    :remove_mark(mark) => @expedition.remove_mark(mark)
    :sail_on => if not @expedition.sail_on() { return false }
  }

  @saved.set(@expedition.record())
  true
}

// This comes before each move, or its save could overwrite one that this tab hasn't heard of yet.
// It's false if another tab has sailed on, since the move was meant for the lake that was shown.
pub fn catch_up_here() -> Bool {
  stage = @expedition.stage()
  @saved.read_again()
  @expedition.stage() == stage
}

fn follow_other_tab() {
  // If the save has been erased or damaged, the next move will replace it.
  kept = copy @saved.found else return
  (stage, pings) = (@expedition.stage(), @hunt.log.size)
  if @expedition.follow(kept) is some(fuller) { @saved.set(fuller) }
  has_sailed_on = @expedition.stage() != stage
  if has_sailed_on or @hunt.log.size != pings { study.show_newest_ping() }

  // A hook that's on its way down mustn't land in a different lake.
  if has_sailed_on { playback.abandon_hook() }
}
