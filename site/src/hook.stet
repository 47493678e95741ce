// What one hook does: whether it catches the bell, where it lands, and what answers its knock.
import ./boat { Position, afloat, under }
import ./geometry { Coordinate, FinePoint, Point, distance, meter }
import ./scene { Material, Scene, bedrock }

// The hook can swing this far to either side.
const hook_reach = 1 * meter

// The bell echoes a hook's knock from this far away.
const knock_reach = 10 * meter

// A hook that has been lowered, the depth at which it stopped, and what stopped it.
pub data Cast {
  position: Position,
  depth: Coordinate,
  struck: Material,
  has_bell: Bool,
  // How far away the bell is, if it echoed the hook's knock.
  echo_range: Int? = none,
}

pub fn lower(scene: Scene, position: Position, crown: Point) -> Cast {
  if can_hook(scene, position, crown) {
    return Cast { position, depth: crown.y, struck: :metal, has_bell: true }
  }

  depth = sounding(scene, position)
  Cast {
    position,
    depth,
    struck: bottom(scene, position),
    has_bell: false,
    echo_range: knock_echo(scene, position, depth, crown),
  }
}

// The bell echoes just the misses that are within 10 m, rounded down, and have open water to it.
pub spec fn Cast.is_echoed_when_due(self, scene: Scene, crown: Point) -> Bool {
  stop = FinePoint { x: @position * 100_000, y: @depth * 1000 }
  top = FinePoint { x: crown.x * 1000, y: crown.y * 1000 }
  is_near = @squared_distance(crown) < 1001 * 1001
  (@echo_range is not none) == (not @has_bell and is_near and scene.is_open_water(stop, top))
}

// Any circle that the hook leaves passes within a centimeter of the top of the bell.
pub spec fn Cast.has_true_range(self, crown: Point) -> Bool {
  range = @echo_range else return true
  range >= 0 and range * range <= @squared_distance(crown) < (range + 1) * (range + 1)
}

spec fn Cast.squared_distance(self, point: Point) -> Int {
  (x, y) = (point.x - 100 * @position, point.y - @depth)
  x * x + y * y
}

// There's nothing but water from the boat straight down to the crown's depth, and from there across
// to the crown, which is at most a meter away.
pub spec fn has_way_to(scene: Scene, position: Position, crown: Point) -> Bool {
  boat = FinePoint { x: position * 100_000, y: 0 }
  bend = FinePoint { x: position * 100_000, y: crown.y * 1000 }
  end = FinePoint { x: crown.x * 1000, y: crown.y * 1000 }
  is_bend_free = every solid in scene.solids { not solid.shape.has(bend) }
  -100 <= position * 100 - crown.x <= 100
    and scene.is_open_water(boat, bend)
    and (bend == end or (is_bend_free and scene.is_open_water(bend, end)))
}

// The hook has to get down to the depth of the bell's crown, and then across to it.
pub fn can_hook(scene: Scene, position: Position, crown: Point) -> Bool {
  claim result == has_way_to(scene, position, crown)

  beside = under(position, crown.y)
  (position * meter - crown.x).abs() <= hook_reach
    and scene.is_clear(afloat(position), beside)
    and (beside == crown.fine()
      or (not scene.is_solid_at(beside) and scene.is_clear(beside, crown.fine())))
}

// How far a hook sinks before it lands on something.
pub fn sounding(scene: Scene, position: Position) -> Int {
  boat = afloat(position)
  bedrock.partition_point(depth => scene.is_clear(boat, under(position, depth + 1)))
}

// What a hook lands on.
pub fn bottom(scene: Scene, position: Position) -> Material {
  boat = afloat(position)
  below = under(position, sounding(scene, position) + 1)
  scene.solids.last_where(solid => not solid.shape.lets_pass(boat, below))?.material
    else panic("there's ground under every position")
}

// The range of the bell's answer to a hook that has landed at this depth. Like any other echo, it
// needs open water all the way.
fn knock_echo(scene: Scene, position: Position, depth: Int, crown: Point) -> Int? {
  stop = under(position, depth)
  range = distance(stop, crown.fine())
  if range <= knock_reach and scene.is_clear(stop, crown.fine()) { range } else { none }
}
