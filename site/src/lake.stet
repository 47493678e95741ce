// A lake is a drowned village with a bell that can fairly be found.
import fnv
import random
import ./boat { Position, afloat }
import ./buildings { bell_height }
import ./echoes { Echo, listen }
import ./geometry { Point, meter }
import ./hook { bottom, can_hook, has_way_to, sounding }
import ./scene { Scene, Spot }
import ./village

pub const lake_count = 365
pub type LakeNumber = Int where 1 <= it <= lake_count

// Arcs from positions that are closer than this many meters cross at too fine an angle to read.
const listening_gap = 8

// The bell has settled this far into the mud.
const sunk = 10

pub type Lake {
  pub readonly number: LakeNumber,
  pub readonly scene: Scene,
  pub readonly crown: Point,
  hooked_from: Position,
  heard_from: Posts,
}
  // The crown is the top of a bell that's in the scene.
  claim any part in @scene.parts { part.kind == :bell and part.outline.first() == @crown }
  // A hook can reach the bell through open water, and the game lets it.
  claim has_way_to(@scene, @hooked_from, @crown)
  claim can_hook(@scene, @hooked_from, @crown)
  // Three positions hear it directly, and they're well apart.
  claim hears_directly(@scene, @heard_from.west, @crown)
  claim hears_directly(@scene, @heard_from.middle, @crown)
  claim hears_directly(@scene, @heard_from.east, @crown)
  claim every post in [@heard_from.west, @heard_from.middle, @heard_from.east] {
    @scene.is_open_water(afloat(post), @crown.fine())
  }
  claim @heard_from.west + 8 <= @heard_from.middle <= @heard_from.east - 8

data Posts { west: Position, middle: Position, east: Position }

pub fn is_straight_from(echo: Echo, crown: Point) -> Bool {
  echo.route == :once(Spot { point: crown.fine(), material: :metal })
}

// This asks what a ping would really record, and not just whether the way is clear.
fn hears_directly(scene: Scene, position: Position, crown: Point) -> Bool {
  listen(scene, afloat(position)).any(echo => is_straight_from(echo, crown))
}

// Weathervanes ring as the bell does, so more of them make a harder lake.
pub table vane_count(number: LakeNumber) -> Int {
  1     => 1
  2..=3 => 2
  4..=6 => 3
  else  => 4
}

// The same number always gives the same lake. A few villages are too steep and crowded to have a
// fair place for the bell, and are built again. A test builds every lake, to show that this ends.
pub fn Lake.new(number: LakeNumber) -> Lake {
  claim result.number == number

  var rng = random.new(number)
  loop {
    scene = village.build(edit rng).with_vanes(vane_count(number), edit rng)
    var places = List.filled_by(85, i => i + 8)
    rng.shuffle(edit places)
    for position in places {
      if with_bell_under(number, scene, position) is some(lake) { return lake }
    }
  }
}

pub fn Lake.vane_tops(self) -> List<Point> {
  @scene.parts.filter(part => part.kind == :vane).map(part => part.outline[0])
}

// A number that changes if anything in the lake is moved.
pub fn Lake.fingerprint(self) -> u32 {
  var plan = ""
  for part in @scene.parts {
    for point in part.outline { plan.add("{part.kind.name} {point.x} {point.y};") }
  }

  fnv.hash_32(plan)
}

// Sets the bell on the ground under a position, unless that's no fair place for it.
fn with_bell_under(number: LakeNumber, empty: Scene, position: Position) -> Lake? {
  crown = try resting_place(empty, position)
  var scene = empty
  buildings.add_bell(edit scene, crown)
  if not can_hook(scene, position, crown) { return none }
  west = try next_listener(scene, crown, 1)
  middle = try next_listener(scene, crown, west + listening_gap)
  east = try next_listener(scene, crown, middle + listening_gap)
  Lake { number, scene, crown, hooked_from: position, heard_from: Posts { west, middle, east } }
}

fn next_listener(scene: Scene, crown: Point, from: Int) -> Position? {
  for position in max(from, 1)..=99 {
    // The first test is only a shortcut, since it's far quicker than a ping.
    if scene.is_clear(afloat(position), crown.fine()) and hears_directly(scene, position, crown) {
      return position
    }
  }

  none
}

// Where the crown would be, if there's open and gentle mud for the bell to stand on.
fn resting_place(scene: Scene, position: Position) -> Point? {
  level = sounding(scene, position)
  for offset in -2..=2 {
    nearby = try Position.of(position + offset)
    depth = sounding(scene, nearby)
    if bottom(scene, nearby) != :mud or (depth - level).abs() > 70 * offset.abs() { return none }
  }

  // The bell settles until its downhill side is in the mud too.
  lip = max(sounding(scene, position - 1), sounding(scene, position + 1)) + sunk
  Point { x: position * meter, y: lip - bell_height }
}
