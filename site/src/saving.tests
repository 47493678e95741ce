import test_tabs { css, wait }
import ./playing {
  advice, aim, hook_from, ink, log_column, open_game, open_lake_40, ping_from, resume_game,
}

with test_tabs

test "the next lake starts with a clean chart, fewer pings and the bell counted" {
  tab = open_game()
  expect tab.texts(css("#tally")) == ["Lake 1 · 1 weathervane · 0 bells raised"]
  ping_from(tab, [50])
  expect not tab.is_visible("Next lake")
  hook_from(tab, 56)
  tab.click("Next lake")
  expect tab.texts(css("#tally")) == ["Lake 2 · 2 weathervanes · 1 bell raised"]
  expect tab.texts(css("dd")) == ["12", "3", "0 pings"] and tab.is_visible("No pings yet.")
  expect tab.count(css("#valley")) == 0 and ink(tab, "arcs", 50.0, 24.2).a == 0
}

test "a bell that's lost isn't counted" {
  tab = open_game()
  for position in [5, 6, 7] { hook_from(tab, position) }
  tab.click("Next lake")
  expect tab.texts(css("#tally")) == ["Lake 2 · 2 weathervanes · 0 bells raised"]
}

test "a reload keeps the log, the discounts and the hooks" {
  set_time_limit(120s)
  tab = open_game()
  ping_from(tab, [62, 30])
  tab.click("Later echo")
  tab.click("Discount")
  tab.reload()
  expect log_column(tab, "From") == ["62 m", "30 m"] and tab.count(css("path.discounted")) == 1
  hook_from(tab, 86)
  tab.reload()
  expect advice(tab)[0] == "A weathervane" and ink(tab, "arcs", 86.0, 15.2).a == 255
}

test "every move is saved as it's made, and not when it has played out" {
  set_time_limit(120s)
  (move, hooks) = each(
    ("Ping", "[]"),
    ("Discount", "[]"),
    ("Mark vane", "[]"),
    ("Lower hook", "[]"),
    ("Lower hook", "[5, 6]"),
    ("Next lake", "[56]"),
  )
  before = "\{\"pings\": [62], \"hooks\": {hooks}}"
  tab = resume_game(before)
  tab.click("Later echo")
  tab.click(move)
  at_once = tab.stored(:local, "voyage")
  wait(5s)
  expect at_once != before and at_once == tab.stored(:local, "voyage")
}

test "a save that can't be read starts a new voyage" {
  tab = resume_game(`{"lake": 9999, "pings": [500]}`)
  expect tab.has_text(css("#tally"), "Lake 1 ") and tab.is_visible("No pings yet.")
}

// The other tests of the lakes run as native code, and a player gets JavaScript.
test "a saved search finds the bell where it was released, in later lakes too" {
  (number, along, down) = each((2, 81, "30.0"), (364, 13, "19.9"), (365, 74, "28.0"))
  tab = resume_game("\{\"lake\": {number}, \"hooks\": [{along}]}")
  expect advice(tab)[1].starts_with("You found it {along} m along and {down} m down")
}

test "the search goes on when nothing more can be saved" {
  tab = open_game()
  ping_from(tab, [62])
  tab.set_storage_full(true)
  for key in [".", "d", "m", ".", "d", "right", "p"] { tab.press(key) }
  expect log_column(tab, "From") == ["62 m", "63 m"] and tab.count(css(".mark")) == 1
  expect log_column(tab, "Discounted") == ["2", "0"]
}

test "hidden arcs still count, and they and the sight stay for the next lake but not a reload" {
  set_time_limit(120s)
  tab = open_lake_40()
  tab.click("Show metal arcs")
  aim(tab, (62, 3190))
  expect tab.texts(css("#agreeing")) == ["4 pings"]
  hook_from(tab, 62)
  tab.click("Next lake")
  expect tab.has_text(css("#tally"), "Lake 41 ") and not tab.is_checked("Show metal arcs")
  expect tab.texts(css("output")) == ["62 m along", "31.9 m down"]
  tab.reload()
  expect tab.is_checked("Show metal arcs")
  expect tab.texts(css("output")) == ["30 m along", "15.0 m down"]
}

test "the page says when storage is full, and a reload loses the move" {
  tab = open_game()
  tab.set_storage_full(true)
  ping_from(tab, [50])
  expect tab.is_visible("Your changes couldn't be saved on this device.")
  expect tab.texts(css("#pings-left")) == ["15"]
  tab.reload()
  expect tab.texts(css("#pings-left")) == ["16"]
}
