import test_tabs { css, wait }
import ./playing { ink, open_game, ping_from, point_to }

with test_tabs

test "the boat is drawn where it's been rowed to" {
  tab = open_game()
  tab.type("Boat", "70")
  wait(2s)
  expect ink(tab, "moving", 68.5, -0.2).a == 255
  expect ink(tab, "moving", 30.0, -0.2).a == 0
}

test "dragging rows the boat as far as the shore, and stops when the button is let go" {
  tab = open_game()
  point_to(tab, 62.0, -3.0)
  tab.pointer_down()
  expect tab.value("Boat") == "62"
  point_to(tab, 101.0, -3.0)
  tab.pointer_up()
  point_to(tab, 20.0, -3.0)
  expect tab.value("Boat") == "99"
}

test "an echo is drawn as an arc round the place that was pinged, in the color of its voice" {
  tab = open_game()
  ping_from(tab, [50])
  tab.type("Boat", "10")

  // The vane is 39.08 m away, so its arc is also that far straight down, and as far to the west.
  for (x, depth) in [(86.0, 15.2), (50.0, 39.08), (14.0, 15.2)] {
    gold = ink(tab, "arcs", x, depth)
    expect gold.a > 40 and gold.r > 240 and gold.b < 120
  }

  // Nothing is nearer than a ridge at 24.2 m.
  expect ink(tab, "arcs", 50.0, 24.2).b > 240
  expect ink(tab, "arcs", 50.0, 23.0).a == 0
}

test "a place can't be pinged twice" {
  tab = open_game()
  ping_from(tab, [50])
  expect tab.is_disabled("Ping")
  tab.type("Boat", "51")
  expect tab.is_enabled("Ping")
}

test "a ridge is marked once three pings agree on it" {
  tab = open_game()
  ping_from(tab, [40, 60])
  expect ink(tab, "arcs", 50.0, 24.2).r < 200
  ping_from(tab, [48])
  expect ink(tab, "arcs", 50.0, 24.2).r == 242
}
