// Scenes and searches that the tests share. The scenes are small enough to work out by hand.
import ./boat { Position }
import ./buildings { Plot, add_house }
import ./geometry { Point, meter }
import ./lake { Lake, LakeNumber }
import ./scene { Scene, bedrock }
import ./search { Search }

// A point that's given in meters.
pub fn meters(x: Int, y: Int) -> Point { Point { x: x * meter, y: y * meter } }

// Level mud, 30 m down.
pub fn flat_bed() -> Scene {
  var scene = Scene {}
  foot = bedrock / meter
  scene.add(:ground, [meters(0, 30), meters(100, 30), meters(100, foot), meters(0, foot)], [])
  scene
}

// A house on that mud from 46 m to 54 m, with its eaves 24 m down and its ridge 20 m down.
pub fn lone_house() -> Scene {
  var scene = flat_bed()
  _ = add_house(edit scene, Plot { left: 4600, right: 5400, level: 3000 }, 600, 400)
  scene
}

// As many pings as the later lakes allow, spread evenly across the water.
pub const seven_pings: List<Position> = [7, 21, 36, 50, 64, 79, 93]

pub fn pinged(number: LakeNumber, positions: [Position]) -> Search {
  var hunt = Search(Lake(number))
  for position in positions { expect hunt.ping(position) }
  hunt
}
