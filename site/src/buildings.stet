// The shapes of the things that stand in the valley.
import ./geometry { Point, meter }
import ./scene { Scene }

const eaves = 50
const tower_width = 4 * meter
const deck_thickness = 80
pub const vane_height = 2 * meter
pub const bell_height = 2 * meter
pub const bell_radius = 110

// A level piece of ground to build on.
pub data Plot { left: Int, right: Int, level: Int }

fn at(x: Int, y: Int) -> Point { Point { x, y } }

// Builds walls with a pitched roof, and returns its ridge.
pub fn add_house(edit scene: Scene, plot: Plot, wall_height: Int, roof_height: Int) -> Point {
  Plot { left, right, level } = plot
  top = level - wall_height
  scene.add(:wall, [at(left, top), at(right, top), at(right, level), at(left, level)], [])

  ridge = at((left + right) / 2, top - roof_height)
  roof = [at(left - eaves, top), ridge, at(right + eaves, top)]
  scene.add(:roof, roof, roof)
  ridge
}

// Builds a nave with a tower at one end, and returns the tip of the spire.
pub fn add_church(edit scene: Scene, plot: Plot, is_tower_west: Bool) -> Point {
  joint = if is_tower_west { plot.left + tower_width } else { plot.right - tower_width }
  (west, east) = (Plot { ..plot, right: joint }, Plot { ..plot, left: joint })
  (tower, nave) = if is_tower_west { (west, east) } else { (east, west) }
  _ = add_house(edit scene, nave, 450, 250)
  add_house(edit scene, tower, 10 * meter, 5 * meter)
}

// Builds a humpbacked deck from one bank to the other, with open water under it.
pub fn add_bridge(edit scene: Scene, plot: Plot) {
  Plot { left, right, level } = plot
  (foot, hump) = (level - deck_thickness, level - 220)
  deck = [
    at(left - meter, foot),
    at(left + 250, hump),
    at(right - 250, hump),
    at(right + meter, foot),
  ]
  for i in 1..deck.size {
    (from, to) = (deck[i - 1], deck[i])
    outline = [from, to, at(to.x, to.y + deck_thickness), at(from.x, from.y + deck_thickness)]
    scene.add(:bridge, outline, [from].filter(corner => corner.y == hump))
  }
}

// A vane is heard at its tip, just as the bell is at its crown.
pub fn add_vane(edit scene: Scene, ridge: Point) {
  tip = at(ridge.x, ridge.y - vane_height)
  scene.add(:vane, [tip, at(tip.x + 40, tip.y + 60), ridge, at(tip.x - 40, tip.y + 60)], [tip])
}

pub fn add_bell(edit scene: Scene, crown: Point) {
  lip = crown.y + bell_height
  scene.add(:bell, [crown, at(crown.x + bell_radius, lip), at(crown.x - bell_radius, lip)], [crown])
}
