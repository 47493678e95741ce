// The search that's on the page, and all that can happen to it.
import ./boat { Position }
import ./marks { Mark }
import ./search { EchoId, Search }
import ./voyage { Past, Voyage }

pub type Expedition { pub readonly hunt: Search, pub readonly past: Past }
  // The voyage never goes back to an earlier lake.
  claim every method { @stage() >= (old self).stage() }
  // Within a lake, the log only ever grows at its end.
  claim every method {
    if @stage() == (old self).stage() {
      @hunt.lake == old @hunt.lake and @hunt.log.starts_with(old @hunt.log)
    }
  }
  claim every method except [sail_on, follow] { @stage() == (old self).stage() }

pub fn Expedition.new(kept: Voyage) -> Expedition {
  Expedition { hunt: kept.replay(), past: kept.past() }
}

pub fn Expedition.stage(self) -> Int { @past.stage_of(@hunt.lake.number) }

pub fn Expedition.record(self) -> Voyage { voyage.record(@hunt, @past) }

pub fn Expedition.ping(edit self, position: Position) -> Bool { @hunt.ping(position) }
pub fn Expedition.lower_hook(edit self, position: Position) -> Bool { @hunt.lower_hook(position) }
pub fn Expedition.toggle_discount(edit self, id: EchoId) { @hunt.toggle_discount(id) }
pub fn Expedition.add_mark(edit self, place: Mark) -> Bool { @hunt.add_mark(place) }
pub fn Expedition.remove_mark(edit self, unwanted: Mark) { @hunt.remove_mark(unwanted) }

// Goes on to the next lake, or returns false if this one's search isn't over.
pub fn Expedition.sail_on(edit self) -> Bool {
  claim result == ((old @hunt).outcome() != :searching)
  claim @stage() == (old self).stage() + (if result { 1 } else { 0 })
  claim if result { @hunt.marks.is_empty() } else { identical(self, old self) }

  if @hunt.outcome() == :searching { return false }
  _ = @follow(voyage.after(@hunt, @past))
  true
}

// Takes in what another tab has saved, and returns anything that should be saved in its place.
// That's always a later lake, or all of those moves and more, so two tabs can't go on correcting
// each other for ever.
pub fn Expedition.follow(edit self, kept: Voyage) -> Voyage? {
  claim @stage() == max((old self).stage(), kept.stage())
  claim if kept.stage() < (old self).stage() { result is not none and identical(self, old self) }

  // A mark that the other tab removed stays removed, and a save that has no say loses none.
  spec has_say = kept.marks is not none and kept.was_made_in(old @hunt.lake)
  claim if kept.stage() > (old self).stage() or (kept.stage() == (old self).stage() and has_say) {
    every mark in @hunt.marks { kept.marks is some(saved) and saved.has(mark) }
  } else {
    @hunt.marks == old @hunt.marks
  }

  if kept.stage() < @stage() { return @record() }
  var theirs = kept.replay()
  has_sailed_on = kept.stage() > @stage()
  @past = kept.past()
  if has_sailed_on {
    @hunt = theirs
    return none
  }

  // Another version of the page may know nothing of these marks, so it can't have removed them.
  if kept.marks is none or not kept.was_made_in(@hunt.lake) { theirs.copy_marks(@hunt) }
  @hunt.catch_up(theirs)
  if @record().is_ahead_of(kept) { return @record() }

  // This search may have had no room for one of their moves, while theirs has room for one of
  // these.
  theirs.catch_up(@hunt)
  merged = voyage.record(theirs, @past)
  if merged.is_ahead_of(kept) { merged } else { none }
}
