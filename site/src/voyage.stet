// What's kept between visits. Only the player's moves are saved, and they're played again to
// restore a search, so a damaged save can't put a false echo in the log.
import fnv
import json { Json }
import ./boat { Position }
import ./lake { Lake, LakeNumber, lake_count }
import ./marks { Mark }
import ./search { EchoId, Ping, Search }

// What came before the lake that's being searched.
pub data Past {
  // How many times the player has gone on from the last lake to the first.
  laps: u32,
  // How many bells were raised.
  bells: u32,
}

// Which lake of the whole voyage this is, counting every lap.
pub fn Past.stage_of(self, lake: LakeNumber) -> Int { Int(@laps) * lake_count + lake }

// How many bells have been raised, counting this search's.
pub fn Past.bells_with(self, hunt: Search) -> u32 {
  if hunt.outcome() == :raised { @bells.saturating_add(1) } else { @bells }
}

pub data Voyage {
  lake: LakeNumber = 1,
  // These two are a Past, laid flat as saves have always had them.
  laps: u32 = 0,
  earlier_bells: u32 = 0,
  pings: List<Position> = [],
  hooks: List<Position> = [],
  discounted: List<EchoId> = [],
  // This is none in a save from before there were marks.
  marks: List<Mark>? = none,
  // These show whether another version of the page would give the moves another meaning. The first
  // version saved neither.
  lake_fingerprint: u32? = none,
  log_fingerprint: u32? = none,
}

pub Voyage is Json

pub fn Voyage.past(self) -> Past { Past { laps: @laps, bells: @earlier_bells } }
pub fn Voyage.stage(self) -> Int { @past().stage_of(@lake) }

pub fn record(hunt: Search, past: Past) -> Voyage {
  Voyage {
    lake: hunt.lake.number,
    laps: past.laps,
    earlier_bells: past.bells,
    pings: hunt.log.map(ping => ping.position),
    hooks: hunt.casts.map(cast => cast.position),
    discounted: hunt.discounted,
    marks: hunt.marks,
    lake_fingerprint: hunt.lake.fingerprint(),
    log_fingerprint: fingerprint_of(hunt.log),
  }
}

fn fingerprint_of(log: [Ping]) -> u32 {
  var traces = ""
  for ping in log {
    for echo in ping.echoes {
      traces.add("{ping.position} {echo.blip.voice.name} {echo.blip.range};")
    }
  }

  fnv.hash_32(traces)
}

// The hooks go last, since one of them may end the search.
pub fn Voyage.replay(self) -> Search {
  claim result.lake.number == @lake
  claim every mark in result.marks { @marks is some(saved) and saved.has(mark) }

  var hunt = Search(Lake(@lake))

  // If the bell may have moved, the search starts again with all its pings and hooks.
  if not @was_made_in(hunt.lake) { return hunt }
  for mark in @marks else [] { _ = hunt.add_mark(mark) }
  for position in @pings { _ = hunt.ping(position) }

  // A discount names an echo by its index on the trace, so on another trace it could hide the bell.
  if @log_fingerprint == fingerprint_of(hunt.log) {
    for id in @discounted { hunt.toggle_discount(id) }
  }

  for position in @hooks { _ = hunt.lower_hook(position) }

  hunt
}

pub fn Voyage.was_made_in(self, lake: Lake) -> Bool {
  @lake_fingerprint is none or @lake_fingerprint == lake.fingerprint()
}

// Whether this has all of the other's pings and hooks, and either more of them or marks that the
// other's version couldn't save.
pub fn Voyage.is_ahead_of(self, other: Voyage) -> Bool {
  has_unsaved_marks = other.marks is none and @marks is some([_, ..])
  other.pings.all(position => @pings.has(position))
    and other.hooks.all(position => @hooks.has(position))
    and (@pings.size + @hooks.size > other.pings.size + other.hooks.size or has_unsaved_marks)
}

// The start of the next lake's search. After the last lake comes the first again.
pub fn after(hunt: Search, past: Past) -> Voyage {
  Voyage {
    lake: hunt.lake.number % lake_count + 1,
    laps: if hunt.lake.number == lake_count { past.laps + 1 } else { past.laps },
    earlier_bells: past.bells_with(hunt),
  }
}
