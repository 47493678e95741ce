// Where the boat can be, and what a hook that's lowered from it does.
import ./geometry { Point, meter }
import ./scene { Material, Scene, bedrock }

// The boat stops at whole meters from the west shore.
pub type Position = Int where 1 <= it <= 99

// The hook can swing this far to either side.
pub const hook_reach = 1 * meter

pub fn afloat(position: Position) -> Point { Point { x: position * meter, y: 0 } }

// The hook has to get down to the depth of the bell's crown, and then across to it.
pub fn can_hook(scene: Scene, position: Position, crown: Point) -> Bool {
  beside = Point { x: position * meter, y: crown.y }
  (beside.x - crown.x).abs() <= hook_reach
    and scene.is_clear(afloat(position), beside)
    and (beside == crown or scene.is_clear(beside, crown))
}

// How far a hook sinks before it lands on something.
pub fn sounding(scene: Scene, position: Position) -> Int {
  boat = afloat(position)
  bedrock.partition_point(depth => scene.is_clear(boat, Point { ..boat, y: depth + 1 }))
}

// What a hook lands on.
pub fn bottom(scene: Scene, position: Position) -> Material {
  boat = afloat(position)
  below = Point { ..boat, y: sounding(scene, position) + 1 }
  scene.solids.last_where(solid => not solid.shape.lets_pass(boat, below))?.material
    else panic("there's ground under every position")
}
