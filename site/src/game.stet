// The state of the page, and everything that the player can do to it.
import ./boat { Position }

pub var position: Position = 30

// Rows as near to a place as the shores allow.
pub fn row_to(meters: Int) { @position = meters.clamp(1, 99) }
