import ./buildings { Plot, add_bell, add_bridge }
import ./samples { flat_bed, lone_house, meters }

test "a hook lands on the first thing under the boat" {
  expect [20, 48, 50].map(position => sounding(lone_house(), position)) == [3000, 2177, 2000]
}

test "a hook catches the bell from within a meter" {
  var scene = flat_bed()
  add_bell(edit scene, meters(40, 28))
  expect [38, 39, 40, 41, 42].filter(position => can_hook(scene, position, meters(40, 28)))
    == [39, 40, 41]
}

test "a hook can't get through a bridge" {
  var scene = flat_bed()
  add_bell(edit scene, meters(40, 28))
  add_bridge(edit scene, Plot { left: 3600, right: 4400, level: 2500 })
  expect not can_hook(scene, each(39, 40, 41), meters(40, 28))
}

expect [20, 48].map(position => bottom(lone_house(), position)) == [:mud, :stone]

test "a hook can't swing through a fence, or off the tip of a stake" {
  (left, top, right) = each((3940, 2700, 3960), (3890, 2800, 3910))
  var scene = flat_bed()
  add_bell(edit scene, meters(40, 28))
  tip = Point { x: (left + right) / 2, y: top }
  scene.add(:wall, [tip, Point { x: right, y: 3000 }, Point { x: left, y: 3000 }], [])
  expect [39, 40, 41].filter(position => can_hook(scene, position, meters(40, 28))) == [40, 41]
}
