// Where the boat can be, and what a hook that's lowered from it does.
import ./geometry { FinePoint, Point, meter }
import ./scene { Material, Scene, bedrock }

// The boat stops at whole meters from the west shore.
pub type Position = Int where 1 <= it <= 99

// The hook can swing this far to either side.
pub const hook_reach = 1 * meter

pub fn afloat(position: Position) -> FinePoint { under(position, 0) }

fn under(position: Position, depth: Int) -> FinePoint {
  Point { x: position * meter, y: depth }.fine()
}

// The hook has to get down to the depth of the bell's crown, and then across to it.
pub fn can_hook(scene: Scene, position: Position, crown: Point) -> Bool {
  beside = under(position, crown.y)
  (position * meter - crown.x).abs() <= hook_reach
    and scene.is_clear(afloat(position), beside)
    and (beside == crown.fine() or scene.is_clear(beside, crown.fine()))
}

// How far a hook sinks before it lands on something.
pub fn sounding(scene: Scene, position: Position) -> Int {
  boat = afloat(position)
  bedrock.partition_point(depth => scene.is_clear(boat, under(position, depth + 1)))
}

// What a hook lands on.
pub fn bottom(scene: Scene, position: Position) -> Material {
  boat = afloat(position)
  below = under(position, sounding(scene, position) + 1)
  scene.solids.last_where(solid => not solid.shape.lets_pass(boat, below))?.material
    else panic("there's ground under every position")
}
