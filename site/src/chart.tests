import json
import test_tabs { TestColor, css, wait }
import ./playing { aim, click_at, ink, open_game, open_lake_40, ping_from, point_to, resume_game }
import ./samples { seven_pings }

with test_tabs

test "the boat is drawn where it's been rowed to" {
  tab = open_game()
  tab.type("Boat", "70")
  wait(2s)
  expect ink(tab, "moving", 68.5, -0.2).a == 255
  expect ink(tab, "moving", 30.0, -0.2).a == 0
}

test "dragging rows the boat as far as the shore, and stops when the button is let go" {
  tab = open_game()
  point_to(tab, 62.0, -3.0)
  tab.pointer_down()
  expect tab.value("Boat") == "62"
  point_to(tab, 101.0, -3.0)
  tab.pointer_up()
  point_to(tab, 20.0, -3.0)
  expect tab.value("Boat") == "99"
}

test "an echo is drawn as an arc round the place that was pinged, in the color of its voice" {
  tab = open_game()
  ping_from(tab, [50])
  tab.type("Boat", "10")

  // The vane is 39.08 m away, so its arc is also that far straight down, and as far to the west.
  for (x, depth) in [(86.0, 15.2), (50.0, 39.08), (14.0, 15.2)] {
    gold = ink(tab, "arcs", x, depth)
    expect gold.a > 40 and gold.r > 240 and gold.b < 120
  }

  // Nothing is nearer than a ridge at 24.2 m.
  expect ink(tab, "arcs", 50.0, 24.2).b > 240
  expect ink(tab, "arcs", 50.0, 23.0).a == 0
}

test "a place can't be pinged twice" {
  tab = open_game()
  ping_from(tab, [50])
  expect tab.is_disabled("Ping") and tab.is_visible(", pinged")
  tab.type("Boat", "51")
  expect tab.is_enabled("Ping") and not tab.is_visible(", pinged")
}

test "a ridge is sketched once three pings agree on it" {
  tab = open_game()
  ping_from(tab, [40, 60])
  expect ink(tab, "arcs", 50.0, 24.2).r < 200
  ping_from(tab, [48])
  expect ink(tab, "arcs", 50.0, 24.2).r == 242
}

test "the sight counts the pings that ring where it's put, and lights their arcs" {
  tab = open_game()
  ping_from(tab, [30, 50, 62, 56])
  expect tab.texts(css("dd")) == ["12", "3", "0 pings"]
  expect ink(tab, "moving", 44.0, 31.14).a == 0

  // A house hides the bell from the first ping.
  click_at(tab, 56.0, 31.1)
  wait(1s)
  expect tab.texts(css("output")) == ["56 m along", "31.1 m down"]
  expect tab.texts(css("#agreeing")) == ["3 pings"]
  expect ink(tab, "moving", 44.0, 31.14).a > 100

  tab.type("Boat", "86")
  tab.type("Sight", "1520")
  expect tab.texts(css("#agreeing")) == ["4 pings"]
}

test "a ridge is joined to its eaves, and not to the next house" {
  tab = open_game()
  ping_from(tab, [30, 40, 48, 60])
  for voice in ["metal", "stone", "mud"] { tab.click("Show {voice} arcs") }
  expect ink(tab, "arcs", 48.25, 25.55).a > 180
  expect ink(tab, "arcs", 40.0, 25.5).a == 0
}

test "a roof stays on the chart after a far ping, and after a reload" {
  set_time_limit(120s)
  tab = resume_game("\{\"lake\": 7, \"pings\": {json.encode(seven_pings[..6])}}")
  ping_from(tab, [seven_pings[6]])
  for is_reloaded in [false, true] {
    if is_reloaded { tab.reload() }
    aim(tab, (22, 1770))
    expect tab.texts(css("#agreeing")) == ["5 pings"]
    for voice in ["metal", "stone", "mud"] { tab.click("Show {voice} arcs") }
    for (x, depth) in [(18.5, 21.9), (22.0, 19.7), (25.5, 21.9)] {
      expect ink(tab, "arcs", x, depth).r == 242
    }

    for x in [20.25, 23.75] { expect ink(tab, "arcs", x, 20.8).a > 180 }
  }
}

test "the rulers' labels are where they say" {
  tab = open_game()
  chart = tab.bounding_box(css(".chart"))
  across = tab.bounding_box(css(".across", text: "70"))
  down = tab.bounding_box(css(".down", text: "30 m"))
  expect (across.x + across.width / 2.0).is_near(chart.x + 0.7 * chart.width, 1.0)
  expect (down.y + down.height).is_near(chart.y + chart.height * 39.0 / 52.0, 3.0)
}

test "the studied ping's buoy is white, and the others are orange" {
  set_time_limit(120s)
  white = TestColor { r: 255, g: 255, b: 255, a: 255 }
  orange = TestColor { r: 238, g: 133, b: 98, a: 255 }
  tab = open_lake_40()
  expect [7.0, 36.0, 93.0].map(x => ink(tab, "arcs", x, -0.2)) == [orange, orange, white]
  tab.click("Study ping 3")
  expect [7.0, 36.0, 93.0].map(x => ink(tab, "arcs", x, -0.2)) == [orange, white, orange]
}
