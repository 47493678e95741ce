// Where the boat can be, and what a hook that's lowered from it does.
import ./geometry { FinePoint, Point, distance, meter }
import ./scene { Material, Scene, bedrock }

// The boat stops at whole meters from the west shore.
pub type Position = Int where 1 <= it <= 99

// The sight hangs under the boat.
pub const shallowest_sight = 2 * meter
pub const deepest_sight = 42 * meter
pub type SightDepth = Int where shallowest_sight <= it <= deepest_sight

// The hook can swing this far to either side.
pub const hook_reach = 1 * meter

// The bell echoes a hook's knock from this far away.
const knock_reach = 10 * meter

pub fn afloat(position: Position) -> FinePoint {
  claim result.x == position * 100_000 and result.y == 0

  under(position, 0)
}

fn under(position: Position, depth: Int) -> FinePoint {
  Point { x: position * meter, y: depth }.fine()
}

// There's nothing but water from the boat straight down to the crown's depth, and from there across
// to the crown, which is at most a meter away.
pub spec fn has_way_to(scene: Scene, position: Position, crown: Point) -> Bool {
  boat = FinePoint { x: position * 100_000, y: 0 }
  bend = FinePoint { x: position * 100_000, y: crown.y * 1000 }
  end = FinePoint { x: crown.x * 1000, y: crown.y * 1000 }
  is_bend_free = every solid in scene.solids { not solid.shape.has(bend) }
  -100 <= position * 100 - crown.x <= 100
    and scene.is_open_water(boat, bend)
    and (bend == end or (is_bend_free and scene.is_open_water(bend, end)))
}

// The hook has to get down to the depth of the bell's crown, and then across to it.
pub fn can_hook(scene: Scene, position: Position, crown: Point) -> Bool {
  claim result == has_way_to(scene, position, crown)

  beside = under(position, crown.y)
  (position * meter - crown.x).abs() <= hook_reach
    and scene.is_clear(afloat(position), beside)
    and (beside == crown.fine()
      or (not scene.is_solid_at(beside) and scene.is_clear(beside, crown.fine())))
}

// How far a hook sinks before it lands on something.
pub fn sounding(scene: Scene, position: Position) -> Int {
  boat = afloat(position)
  bedrock.partition_point(depth => scene.is_clear(boat, under(position, depth + 1)))
}

// What a hook lands on.
pub fn bottom(scene: Scene, position: Position) -> Material {
  boat = afloat(position)
  below = under(position, sounding(scene, position) + 1)
  scene.solids.last_where(solid => not solid.shape.lets_pass(boat, below))?.material
    else panic("there's ground under every position")
}

// The range of the bell's answer to a hook that has landed at this depth. Like any other echo, it
// needs open water all the way.
pub fn knock_echo(scene: Scene, position: Position, depth: Int, crown: Point) -> Int? {
  stop = under(position, depth)
  range = distance(stop, crown.fine())
  if range <= knock_reach and scene.is_clear(stop, crown.fine()) { range } else { none }
}
