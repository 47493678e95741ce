// Lays out a valley and its village at random.
import random { Rng }
import ./buildings { Plot }
import ./geometry { Point, meter }
import ./scene { Scene, bedrock, lake_width }

// Widths are even numbers of meters, which puts every ridge under a place where the boat can stop.
table Building | width: Int {
  cottage      | 6
  barn         | 8
  church       | 12
  bridge       | 8
}

// The banks are this many meters wide, and nothing is built on them.
const bank = 8
const narrowest_lane = 6

// The first of the ridges is the church's spire.
pub data Village { scene: Scene = Scene {}, ridges: List<Point> = [] }

pub fn build(edit rng: Rng) -> Village {
  var village = Village {}
  var ground: List<Point> = [Point { x: 0, y: any_length(edit rng, 1100, 1500) }]
  for (building, plot) in lay_out(edit rng) {
    slope_to(edit ground, Point { x: plot.left - meter, y: plot.level }, edit rng)
    if building == :bridge { ground.extend(river_bed(plot)) }
    ground.push(Point { x: plot.right + meter, y: plot.level })
    village.raise(building, plot, edit rng)
  }

  slope_to(edit ground, Point { x: lake_width, y: any_length(edit rng, 1100, 1500) }, edit rng)
  for i in 1..ground.size {
    (from, to) = (ground[i - 1], ground[i])
    outline = [from, to, Point { ..to, y: bedrock }, Point { ..from, y: bedrock }]
    village.scene.add(:ground, outline, [from].filter(bend => bend.x > 0))
  }

  village
}

// The spire gets the first vane, and other roofs get the rest.
pub fn Village.with_vanes(self, count: Int, edit rng: Rng) -> Scene {
  var scene = @scene
  buildings.add_vane(edit scene, @ridges[0])
  for ridge in rng.sample(@ridges[1..], count - 1) { buildings.add_vane(edit scene, ridge) }

  scene
}

fn Village.raise(edit self, building: Building, plot: Plot, edit rng: Rng) {
  match building {
    :cottage | :barn => {
      (walls, roof) = (any_length(edit rng, 300, 480), any_length(edit rng, 200, 320))
      @ridges.push(buildings.add_house(edit @scene, plot, walls, roof))
    }
    :church => @ridges.insert(0, buildings.add_church(edit @scene, plot, rng.chance(0.5)))
    :bridge => buildings.add_bridge(edit @scene, plot)
  }
}

// The plots step down from each shore to the old river, which runs under the bridge.
fn lay_out(edit rng: Rng) -> List<(Building, Plot)> {
  var street: List<Building> = [:cottage, :cottage, :barn, :church]
  rng.shuffle(edit street)
  river = 1 + rng.below(3)
  street.insert(river, :bridge)

  var gaps =
    List.filled_by(street.size + 1, i => if 0 < i < street.size { narrowest_lane } else { bank })
  var spare = lake_width / meter - gaps.sum() - street.sum(building => building.width)

  // Spare room goes out in large shares, or the lanes would be in much the same places in every
  // lake.
  while spare > 0 {
    share = min(spare, 3 + rng.below(10))
    gaps[rng.below(gaps.size)] += share
    spare -= share
  }

  var plots = List<(Building, Plot)>(), right = 0
  for i, building in street {
    left = right + gaps[i] * meter
    right = left + building.width * meter
    level = any_length(edit rng, 3400, 3650) - 370 * (i - river).abs()
    plots.push((building, Plot { left, right, level }))
  }

  plots
}

// Carries the ground on to a point, with one bend on the way.
fn slope_to(edit ground: List<Point>, to: Point, edit rng: Rng) {
  from = ground[ground.size - 1]
  depth = ((from.y + to.y) / 2).round_down(10) + any_length(edit rng, -80, 120)
  ground.extend([Point { x: (from.x + to.x) / 2, y: depth }, to])
}

fn river_bed(plot: Plot) -> List<Point> {
  Plot { left, right, level } = plot
  [
    Point { x: left, y: level },
    Point { x: (left + right) / 2, y: level + 4 * meter },
    Point { x: right, y: level },
  ]
}

// Lengths are in tens of centimeters, so that every face has some ten thousand exact points along
// it, or more, for sound to bounce from.
fn any_length(edit rng: Rng, least: Int, most: Int) -> Int {
  least + 10 * rng.below((most - least) / 10 + 1)
}
