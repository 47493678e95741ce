import test_tabs { css, role, wait }
import ./playing { advice, open_game }

with test_tabs

test "a whole search can be played from the keyboard" {
  tab = open_game()
  for key in ["p", "p", ".", "d", "down", "down", "up", "left"] { tab.press(key) }
  expect tab.texts(css("#pings-left")) == ["15"] and tab.count(css("path.discounted")) == 1
  expect tab.texts(css("output")) == ["29 m along", "15.5 m down"]

  tab.key_down("right")
  for _ in 0..25 { tab.key_repeat("right") }
  tab.key_up("right")
  tab.press("h")
  wait(3s)
  expect advice(tab)[0] == "The bell is raised"
}

test "the arrows still row after Ping is clicked, but a slider that has the focus keeps them" {
  tab = open_game()
  tab.click("Ping")
  tab.press("right")
  tab.press_in("Sight", "right")
  expect tab.texts(css("output")) == ["31 m along", "15.1 m down"]
}

test "keys don't play the game while the help is open" {
  tab = open_game()
  tab.click("How to play")
  expect tab.is_visible(role(:dialog))
  tab.press("p")
  tab.click("Back to the boat")
  expect not tab.is_visible(role(:dialog)) and tab.texts(css("#pings-left")) == ["16"]
}

test "holding D counts as one press" {
  tab = open_game()
  for key in ["p", "."] { tab.press(key) }
  for discounted in [1, 0] {
    tab.key_down("d")
    for _ in 0..3 {
      tab.key_repeat("d")
      expect tab.count(css("path.discounted")) == discounted
    }

    tab.key_up("d")
  }
}
