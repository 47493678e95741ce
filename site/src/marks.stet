// Where the player believes that the weathervanes are. Nothing here can see the valley.
import json { Json }
import ./boat { Position }
import ./geometry { Point, meter }
import ./sight { SightDepth }

pub data Mark { position: Position, depth: SightDepth }
pub Mark is Json

// From this near, the sight removes a mark and can't make another.
pub const reach = 1 * meter

pub fn Mark.point(self) -> Point {
  claim result.x == 100 * @position and result.y == @depth

  Point { x: @position * meter, y: @depth }
}

// This is exact, where `geometry.distance` would round a place that's just too far into reach.
pub fn Mark.is_within(self, limit: Int, point: Point) -> Bool {
  @squared_distance(point) <= limit * limit
}

pub fn Mark.squared_distance(self, point: Point) -> Int {
  spec x = point.x - 100 * @position
  spec y = point.y - @depth
  claim result == x * x + y * y

  (across, down) = (point.x - @position * meter, point.y - @depth)
  across * across + down * down
}

// The mark that the sight would remove.
pub fn nearest(marks: [Mark], sight: Point) -> Mark? {
  claim (result is none) == every mark in marks { mark.squared_distance(sight) > 100 * 100 }
  claim if result is some(chosen) {
    marks.has(chosen) and every other in marks { goes_first(chosen, other, sight) }
  }

  closest = try marks.min_by(mark => (mark.squared_distance(sight), mark.position, mark.depth))
  if closest.is_within(reach, sight) { closest } else { none }
}

spec fn goes_first(mark: Mark, other: Mark, sight: Point) -> Bool {
  (ours, theirs) = (mark.squared_distance(sight), other.squared_distance(sight))
  ours < theirs or (ours == theirs and is_in_order(mark, other))
}

// From west to east, and shallower first.
pub fn in_order(marks: [Mark]) -> List<Mark> {
  claim is_permutation(result, marks)
  claim every i in 1..result.size { is_in_order(result[i - 1], result[i]) }

  marks.sorted_by(mark => (mark.position, mark.depth))
}

spec fn is_in_order(mark: Mark, other: Mark) -> Bool {
  mark.position < other.position or (mark.position == other.position and mark.depth <= other.depth)
}
