import test_tabs { css, wait }
import ./playing { advice, click_at, hook_from, ink, open_game, ping_from }

with test_tabs

test "a hook within a meter of the bell hauls it up to the boat" {
  tab = open_game()
  ping_from(tab, [50, 62])
  hook_from(tab, 57)
  expect advice(tab)
    == ["The bell is raised", "You found it 56 m along and 31.1 m down, with 2 pings and 1 hook."]
  wait(5s)
  expect ink(tab, "moving", 57.0, 4.0).a == 255 and ink(tab, "moving", 56.0, 32.3).a == 0
  tab.type("Boat", "20")
  expect tab.is_disabled("Ping") and tab.is_disabled("Lower hook")
}

test "each miss says what it struck, and the third ends the search" {
  tab = open_game()
  hook_from(tab, 86)
  expect advice(tab)[0] == "A weathervane"
  expect advice(tab)[1].starts_with("Your hook at 86 m stopped 15.2 m down.")
  expect tab.is_disabled("Lower hook") and tab.texts(css("#hooks-left")) == ["2"]
  expect ink(tab, "arcs", 86.0, 15.2).a == 255
  hook_from(tab, 50)
  expect advice(tab)[0] == "A scrape of stone"
  hook_from(tab, 58)
  expect advice(tab) == [
    "The lake keeps its bell",
    "That was your last hook. The bell lies 56 m along and 31.1 m down.",
  ]
  expect ink(tab, "moving", 56.0, 32.3).a == 255
}

test "the boat stays put, and the answer waits, while the hook is going down" {
  tab = open_game()
  tab.type("Boat", "40")
  tab.double_click("Lower hook")
  click_at(tab, 56.0, 31.0)
  expect advice(tab)[0] == "The line pays out" and tab.is_disabled("Ping")
  wait(5s)
  expect advice(tab)[0] == "Only mud" and tab.texts(css("#hooks-left")) == ["2"]
  expect tab.value("Boat") == "40"
}

test "a hook that's going down is still spent after a reload" {
  tab = open_game()
  tab.type("Boat", "86")
  tab.click("Lower hook")
  wait(1900ms)
  tab.reload()
  expect tab.texts(css("#hooks-left")) == ["2"] and advice(tab)[0] == "A weathervane"
}

test "nothing gives away a winning hook before it lands, and pressing again doesn't undo it" {
  tab = open_game()
  tab.type("Boat", "56")
  tab.press("h")
  wait(1900ms)
  expect tab.has_text(css("#tally"), " 0 bells") and tab.count(css("#valley")) == 0
  expect not tab.is_visible("Next lake")
  wait(200ms)
  tab.press("h")
  expect tab.has_text(css("#tally"), " 1 bell") and tab.count(css("#valley")) == 1
  expect tab.is_visible("Next lake")
}

test "reduced motion skips the rowing and the hauling, but not the wait for the hook" {
  set_time_limit(120s)
  is_reduced = each(true, false)
  tab = open_game()
  tab.set_reduced_motion(is_reduced)
  tab.type("Boat", "56")
  wait(300ms)
  expect (ink(tab, "moving", 58.3, -0.5).a == 255) == is_reduced
  tab.click("Lower hook")
  wait(1900ms)
  expect advice(tab)[0] == "The line pays out"
  wait(500ms)
  expect advice(tab)[0] == "The bell is raised"
  expect (ink(tab, "moving", 56.3, 4.0).a == 255) == is_reduced
  expect (ink(tab, "moving", 56.3, 32.0).a == 255) != is_reduced
}
