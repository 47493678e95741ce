// Where the player has put the boat and the sight.
import ./boat { Position }
import ./geometry { Point, meter }
import ./marks { Mark }
import ./playback
import ./sight { SightDepth, deepest_sight, shallowest_sight }

pub var position: Position = 30
pub var sight_depth: SightDepth = 15 * meter
pub live sight_point = Point { x: @position * meter, y: @sight_depth }

// Rows as near to a place as the shores allow. The boat stays put while its hook is going down.
pub fn row_to(meters: Int) {
  if not playback.is_lowering { @position = meters.clamp(1, 99) }
}

pub fn move_sight(depth: Int) { @sight_depth = depth.clamp(shallowest_sight, deepest_sight) }

pub fn go_to(mark: Mark) {
  if not playback.is_lowering { (@position, @sight_depth) = (mark.position, mark.depth) }
}
