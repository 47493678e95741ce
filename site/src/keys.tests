import test_tabs { css, role, wait }
import ./playing { advice, click_at, ink, open_game, ping_from }

with test_tabs

test "a whole search can be played from the keyboard" {
  tab = open_game()
  for key in ["p", "p", ".", "d", "down", "down", "up", "left"] { tab.press(key) }
  expect tab.texts(css("#pings-left")) == ["15"] and tab.count(css("path.discounted")) == 1
  expect tab.texts(css("output")) == ["29 m along", "15.5 m down"]

  tab.key_down("right")
  for _ in 0..25 { tab.key_repeat("right") }
  tab.key_up("right")
  tab.press("h")
  wait(3s)
  expect advice(tab)[0] == "The bell is raised"
}

test "the arrows still row after Ping is clicked, but a slider that has the focus keeps them" {
  tab = open_game()
  tab.click("Ping")
  tab.press("right")
  tab.press_in("Sight", "right")
  expect tab.texts(css("output")) == ["31 m along", "15.1 m down"]
}

test "keys don't play the game while the help is open" {
  tab = open_game()
  tab.click("How to play")
  expect tab.is_visible(role(:dialog))
  tab.press("p")
  tab.click("Back to the boat")
  expect not tab.is_visible(role(:dialog)) and tab.texts(css("#pings-left")) == ["16"]
}

test "holding D counts as one press" {
  tab = open_game()
  for key in ["p", "."] { tab.press(key) }
  for discounted in [1, 0] {
    tab.key_down("d")
    for _ in 0..3 {
      tab.key_repeat("d")
      expect tab.count(css("path.discounted")) == discounted
    }

    tab.key_up("d")
  }
}

test "keys and clicks keep the boat and the sight within their limits, and ? opens the help" {
  set_time_limit(5m)
  tab = open_game()
  for key in ["left", "up"] {
    for _ in 0..35 { tab.press(key) }
  }

  expect tab.texts(css("output")) == ["1 m along", "2.0 m down"]
  for key in ["right", "down"] {
    for _ in 0..105 { tab.press(key) }
  }

  expect tab.texts(css("output")) == ["99 m along", "42.0 m down"]
  click_at(tab, 40.0, -4.0)
  expect tab.texts(css("output")) == ["40 m along", "42.0 m down"]
  click_at(tab, 20.0, 1.5)
  expect tab.texts(css("output")) == ["20 m along", "2.0 m down"]
  tab.press("?")
  expect tab.is_visible(role(:dialog))
}

test "D takes a point out of the sketch with its echo, and puts it back" {
  set_time_limit(120s)
  tab = open_game()
  ping_from(tab, [40, 60, 48])
  expect ink(tab, "arcs", 50.0, 24.2).r == 242
  tab.press(".")
  expect tab.texts(css("#picked")) == ["Stone, after 32.4 ms, so 24.3 m away."]
  tab.press("d")
  expect ink(tab, "arcs", 50.0, 24.2).r < 200
  tab.press("d")
  expect ink(tab, "arcs", 50.0, 24.2).r == 242
}

test "the comma and the full stop go round at the ends of the trace" {
  (first, last) = ("Stone, after 26.9 ms, so 20.2 m away.", "Stone, after 79.5 ms, so 59.6 m away.")
  tab = open_game()
  ping_from(tab, [30])
  for (key, echo) in [(",", last), (".", first), (",", last)] {
    tab.press(key)
    expect tab.texts(css("#picked")) == [echo]
  }
}
