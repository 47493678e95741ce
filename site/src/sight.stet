// How far under the boat the sight can hang.
import ./geometry { meter }

pub const shallowest_sight = 2 * meter
pub const deepest_sight = 42 * meter
pub type SightDepth = Int where shallowest_sight <= it <= deepest_sight
