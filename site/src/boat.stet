// Where the boat can be.
import ./geometry { FinePoint, Point, meter }

// The boat stops at whole meters from the west shore.
pub type Position = Int where 1 <= it <= 99

pub fn afloat(position: Position) -> FinePoint {
  claim result.x == position * 100_000 and result.y == 0

  under(position, 0)
}

pub fn under(position: Position, depth: Int) -> FinePoint {
  Point { x: position * meter, y: depth }.fine()
}
