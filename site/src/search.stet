// One search of one lake: its log of pings, its hooks, and the player's discounts and marks.
import json { Json }
import ./boat { Position, afloat }
import ./echoes { Echo, is_honest, is_real, listen }
import ./geometry { Point }
import ./hook { Cast, can_hook, has_way_to }
import ./lake { Lake, LakeNumber, vane_count }
import ./marks { Mark, nearest }

pub const hook_allowance = 3

table ping_allowance(number: LakeNumber) -> Int {
  1     => 16
  2..=3 => 12
  4..=6 => 9
  else  => 7
}

pub data Ping { position: Position, echoes: List<Echo> }

// An index into the log, and one into that ping's echoes.
pub data EchoId { ping: Int, echo: Int }
pub EchoId is Json

pub type Outcome = searching | raised | lost
pub type Refusal = over | none_left | done_here

pub type Search {
  pub readonly lake: Lake,
  pub readonly log: List<Ping> = [],
  pub readonly casts: List<Cast> = [],
  pub readonly discounted: List<EchoId> = [],
  pub readonly marks: List<Mark> = [],
}
  // Every echo in the log followed a real path from where its ping was sent.
  claim every ping in @log {
    every echo in ping.echoes { is_real(echo, @lake.scene, afloat(ping.position)) }
  }
  // Its blip's voice, height and width are true to that path.
  claim every ping in @log {
    every echo in ping.echoes { is_honest(echo) }
  }
  // A hook has the bell just when it could reach it.
  claim every cast in @casts {
    cast.has_bell == can_hook(@lake.scene, cast.position, @lake.crown)
  }
  // No hook gets the bell through anything solid.
  claim every cast in @casts {
    if cast.has_bell { has_way_to(@lake.scene, cast.position, @lake.crown) }
  }
  // No knock leads the player astray, by its echo or by its silence.
  claim every cast in @casts { cast.is_echoed_when_due(@lake.scene, @lake.crown) }
  claim every cast in @casts { cast.has_true_range(@lake.crown) }
  claim @log.size <= ping_allowance(@lake.number) and @casts.size <= hook_allowance
  claim every id in @discounted { 0 <= id.ping < @log.size }
  claim @marks.size <= vane_count(@lake.number)
  // No ping, hook or discount costs a mark.
  claim every method except [add_mark, remove_mark, copy_marks, catch_up] { @marks == old @marks }
  // Nothing moves the bell, and the log only ever grows at its end.
  claim every method { @lake == old @lake and @log.starts_with(old @log) }

pub fn Search.new(take lake: Lake) -> Search { Search { lake } }

pub fn Search.pings_left(self) -> Int { ping_allowance(@lake.number) - @log.size }
pub fn Search.hooks_left(self) -> Int { hook_allowance - @casts.size }

pub fn Search.outcome(self) -> Outcome {
  if @casts.any(cast => cast.has_bell) { return :raised }
  if @hooks_left() == 0 { :lost } else { :searching }
}

pub fn Search.ping_refusal(self, position: Position) -> Refusal? {
  if @outcome() != :searching { return :over }
  if @pings_left() == 0 { return :none_left }
  if @log.any(ping => ping.position == position) { :done_here } else { none }
}

pub fn Search.hook_refusal(self, position: Position) -> Refusal? {
  if @outcome() != :searching { return :over }
  if @casts.any(cast => cast.position == position) { :done_here } else { none }
}

// Returns false if the ping is refused.
pub fn Search.ping(edit self, position: Position) -> Bool {
  claim result == ((old self).ping_refusal(position) is none)

  // The new ping goes on the end of the log, with all that it heard.
  claim if result { @log.size == old @log.size + 1 } else { identical(self, old self) }
  claim if result { @log[@log.size - 1].position == position }
  claim if result {
    @log[@log.size - 1].echoes == listen(@lake.scene, afloat(position))
  }

  // A ping from a new place is never refused while the search is on and has pings left.
  spec is_new = every earlier in old @log { earlier.position != position }
  spec is_on = old @casts.size < 3 and every cast in old @casts { not cast.has_bell }
  claim if is_new and is_on and (old self).pings_left() > 0 { result }

  // Pressing twice never wastes a ping.
  claim if not is_new { not result }

  if @ping_refusal(position) is not none { return false }
  @log.push(Ping { position, echoes: listen(@lake.scene, afloat(position)) })
  true
}

// What a hook would do if it were lowered here.
pub fn Search.cast_from(self, position: Position) -> Cast {
  hook.lower(@lake.scene, position, @lake.crown)
}

// Returns false if the hook is refused.
pub fn Search.lower_hook(edit self, position: Position) -> Bool {
  claim result == ((old self).hook_refusal(position) is none)

  // A hook and its knock change nothing else, and the earlier hooks keep their circles.
  claim identical(self, Search { ..old self, casts: @casts })
  claim @casts == if result { old @casts + [(old self).cast_from(position)] } else { old @casts }

  // A bell that's been raised is never lost, and nobody wins from more than a meter away.
  claim if (old self).outcome() != :searching { identical(self, old self) }
  claim if result and @outcome() == :raised { -100 <= position * 100 - @lake.crown.x <= 100 }

  if @hook_refusal(position) is not none { return false }
  @casts.push(@cast_from(position))
  true
}

// The search as it would be if no hook had been lowered here.
pub fn Search.without_hook(self, position: Position) -> Search {
  claim result.lake == @lake and result.log == @log and result.discounted == @discounted
  claim result.marks == @marks

  Search { ..self, casts: @casts.filter(cast => cast.position != position) }
}

pub fn Search.echo(self, id: EchoId) -> Echo? { (try @log.get(id.ping)).echoes.get(id.echo) }

// Discounting an echo takes it off the chart, and never out of the log.
pub fn Search.toggle_discount(edit self, id: EchoId) {
  claim @log == old @log

  if @discounted.has(id) {
    @discounted.retain(other => other != id)
  } else if @echo(id) is not none {
    @discounted.push(id)
  }
}

// This doesn't ask whether the search is over, since that would give away a hook that's still on
// its way down.
pub fn Search.can_mark(self, sight: Point) -> Bool {
  @marks.size < vane_count(@lake.number) and nearest(@marks, sight) is none
}

// Returns false if the mark is refused.
pub fn Search.add_mark(edit self, place: Mark) -> Bool {
  // Neither the valley nor a hook has any say, so a right mark and a wrong one fare alike.
  spec is_apart = every mark in old @marks { mark.squared_distance(place.point()) > 100 * 100 }
  claim result == (is_apart and old @marks.size < vane_count(@lake.number))
  claim @marks == if result { old @marks + [place] } else { old @marks }
  claim identical(self, Search { ..old self, marks: @marks })

  if not @can_mark(place.point()) { return false }
  @marks.push(place)
  true
}

pub fn Search.remove_mark(edit self, unwanted: Mark) {
  claim @marks == (old @marks).filter(mark => mark != unwanted)
  claim identical(self, Search { ..old self, marks: @marks })

  @marks.retain(mark => mark != unwanted)
}

pub fn Search.copy_marks(edit self, other: Search) {
  require other.lake.number == @lake.number
  claim identical(self, Search { ..old self, marks: other.marks })

  @marks = other.marks
}

// Makes whichever of another search's moves can still be made. That one's marks and discounts are
// the newer, so they replace all of these marks, and these discounts on each ping that it has.
pub fn Search.catch_up(edit self, other: Search) {
  require other.lake.number == @lake.number
  claim @marks == other.marks

  for theirs in other.log { _ = @ping(theirs.position) }
  for cast in other.casts { _ = @lower_hook(cast.position) }

  var merged = @discounted.filter(id => other.log_index(@log[id.ping].position) is none)
  for id in other.discounted {
    ping = @log_index(other.log[id.ping].position) else continue
    merged.push(EchoId { ping, echo: id.echo })
  }

  @discounted = merged
  @copy_marks(other)
}

fn Search.log_index(self, position: Position) -> Int? {
  @log.find_where(ping => ping.position == position)
}
