import test_tabs { BrowserTab, TestColor, css, wait }
import ./playing { advice, hook_from, ink, log_column, open_game, ping_from, resume_game }

with test_tabs

test "the next lake starts with a clean chart, fewer pings and the bell counted" {
  tab = open_game()
  expect tab.texts(css("#tally")) == ["Lake 1 · 1 weathervane · 0 bells raised"]
  ping_from(tab, [50])
  expect not tab.is_visible("Next lake")
  hook_from(tab, 56)
  tab.click("Next lake")
  expect tab.texts(css("#tally")) == ["Lake 2 · 2 weathervanes · 1 bell raised"]
  expect tab.texts(css("dd")) == ["12", "3", "0 pings"] and tab.is_visible("No pings yet.")
  expect tab.count(css("#valley")) == 0 and ink(tab, "arcs", 50.0, 24.2).a == 0
}

test "a bell that's lost isn't counted" {
  tab = open_game()
  for position in [5, 6, 7] { hook_from(tab, position) }
  tab.click("Next lake")
  expect tab.texts(css("#tally")) == ["Lake 2 · 2 weathervanes · 0 bells raised"]
}

test "a reload keeps the log, the discounts and the hooks" {
  set_time_limit(120s)
  tab = open_game()
  ping_from(tab, [62, 30])
  tab.click("Later echo")
  tab.click("Discount")
  tab.reload()
  expect log_column(tab, "From") == ["62 m", "30 m"] and tab.count(css("path.discounted")) == 1
  hook_from(tab, 86)
  tab.reload()
  expect advice(tab)[0] == "A weathervane" and ink(tab, "arcs", 86.0, 15.2).a == 255
}

test "every move is saved as it's made, and not when it has played out" {
  set_time_limit(120s)
  (move, hooks) = each(
    ("Ping", "[]"),
    ("Discount", "[]"),
    ("Mark vane", "[]"),
    ("Lower hook", "[]"),
    ("Lower hook", "[5, 6]"),
    ("Next lake", "[56]"),
  )
  before = "\{\"pings\": [62], \"hooks\": {hooks}}"
  tab = resume_game(before)
  tab.click("Later echo")
  tab.click(move)
  at_once = tab.stored(:local, "voyage")
  wait(5s)
  expect at_once != before and at_once == tab.stored(:local, "voyage")
}

test "two tabs add to the same log, even while one has its hook going down" {
  set_time_limit(120s)
  (first, second) = (open_game(), open_game())
  ping_from(first, [62])
  first.click("Lower hook")
  ping_from(second, [20])
  wait(1s)
  for tab in [first, second] {
    expect log_column(tab, "From") == ["62 m", "20 m"] and tab.texts(css("#hooks-left")) == ["2"]
    expect advice(tab)[1].starts_with("Your hook at 62 m")
  }
}

test "a save that can't be read starts a new voyage" {
  tab = resume_game(`{"lake": 9999, "pings": [500]}`)
  expect tab.has_text(css("#tally"), "Lake 1 ") and tab.is_visible("No pings yet.")
}

test "a hook that's going down is dropped if another tab moves on to a new lake" {
  tab = open_game()
  tab.click("Lower hook")
  tab.store(:local, "voyage", `{"lake": 2}`)
  wait(3s)
  expect tab.has_text(css("#tally"), "Lake 2 ") and tab.texts(css("#hooks-left")) == ["3"]
}

// The other tests of the lakes run as native code, and a player gets JavaScript.
test "a saved search finds the bell where it was released, in later lakes too" {
  (number, along, down) = each((2, 81, "30.0"), (364, 13, "19.9"), (365, 74, "28.0"))
  tab = resume_game("\{\"lake\": {number}, \"hooks\": [{along}]}")
  expect advice(tab)[1].starts_with("You found it {along} m along and {down} m down")
}

test "another tab's stale save can't shorten or reorder this tab's log" {
  set_time_limit(120s)
  tab = open_game()
  ping_from(tab, [62, 30])
  tab.store(:local, "voyage", `{"lake": 1, "pings": [62]}`)
  wait(1s)
  expect log_column(tab, "From") == ["62 m", "30 m"]
  tab.store(:local, "voyage", `{"lake": 1, "pings": [20, 30, 62]}`)
  wait(1s)
  expect log_column(tab, "From") == ["62 m", "30 m", "20 m"]
  tab.store(:local, "voyage", `{"lake": 1, "pings": [62, 40]}`)
  wait(1s)
  tab.reload()
  expect log_column(tab, "From") == ["62 m", "30 m", "20 m", "40 m"]
}

test "the log outlasts a save that's erased or damaged under it" {
  tab = resume_game(`{"lake": 2, "pings": [62, 30]}`)
  tab.store(:local, "voyage", each(none, some("junk")))
  wait(1s)
  expect tab.has_text(css("#tally"), "Lake 2 ") and log_column(tab, "From") == ["62 m", "30 m"]
}

test "a tab that starts afresh on a damaged save doesn't take this one back to lake 1" {
  set_time_limit(120s)
  tab = resume_game(`{"lake": 40, "earlier_bells": 39, "pings": [62, 30]}`)
  tab.store(:local, "voyage", "junk")
  fresh = open_game()
  ping_from(fresh, [10])
  fresh.reload()
  for open in [tab, fresh] {
    expect open.texts(css("#tally")) == ["Lake 40 · 4 weathervanes · 39 bells raised"]
    expect log_column(open, "From") == ["62 m", "30 m"]
  }
}

test "a raised bell outlasts another tab's ping that was saved over it" {
  set_time_limit(120s)
  tab = open_game()
  hook_from(tab, 56)
  tab.store(:local, "voyage", `{"lake": 1, "pings": [20]}`)
  wait(1s)
  tab.reload()
  expect advice(tab)[0] == "The bell is raised" and log_column(tab, "From") == ["20 m"]
}

test "a ping doesn't overwrite one that this tab hasn't heard of yet" {
  tab = open_game()
  tab.store(:local, "voyage", `{"lake": 1, "pings": [20]}`, is_heard: false)
  ping_from(tab, [62])
  tab.reload()
  expect log_column(tab, "From") == ["20 m", "62 m"]
}

test "a hook doesn't land in a new lake that this tab hasn't heard of yet" {
  tab = open_game()
  tab.store(:local, "voyage", `{"lake": 2, "pings": [20]}`, is_heard: false)
  tab.click("Lower hook")
  wait(3s)
  expect tab.has_text(css("#tally"), "Lake 2 ") and tab.texts(css("#hooks-left")) == ["3"]
  expect log_column(tab, "From") == ["20 m"]
}

test "a ping isn't spent in a new lake that this tab hasn't heard of yet" {
  tab = open_game()
  tab.store(:local, "voyage", `{"lake": 7, "pings": [20]}`, is_heard: false)
  ping_from(tab, [55])
  expect tab.has_text(css("#tally"), "Lake 7 ") and log_column(tab, "From") == ["20 m"]
}

test "no move that's made on the chart of one lake changes another lake's save" {
  set_time_limit(120s)
  (move, shown, saved) = each(
    ("Ping", "[]", "[]"),
    ("Lower hook", "[]", "[]"),
    ("Discount", "[]", "[]"),
    ("Mark vane", "[]", "[]"),
    ("Next lake", "[56]", "[81]"),
  )
  tab = resume_game("\{\"lake\": 1, \"pings\": [62], \"hooks\": {shown}}")
  tab.click("Later echo")
  newer = "\{\"lake\": 2, \"pings\": [20], \"hooks\": {saved}}"
  tab.store(:local, "voyage", newer, is_heard: false)
  tab.click(move)
  wait(3s)
  expect tab.has_text(css("#tally"), "Lake 2 ") and tab.stored(:local, "voyage") == newer
}

// The page's words, and samples from across each canvas that's painted from the search.
fn appearance(tab: BrowserTab) -> (Text, List<TestColor>) {
  var colors = List<TestColor>()
  for layer in ["arcs", "valley"].filter(id => tab.count(css("canvas#{id}")) > 0) {
    for x in 5..100 by 15 { colors.push(ink(tab, layer, F64(x), 24.6)) }
  }

  (tab.screen(), colors)
}

test "a tab that follows another into a new lake shows just what a fresh tab does" {
  set_time_limit(120s)
  (before, after) = (each("[5]", "[56]"), each("[35]", "[5, 6, 7]"))
  tab = resume_game("\{\"lake\": 1, \"pings\": [50], \"hooks\": {before}}")
  tab.click("Later echo")
  tab.store(:local, "voyage", "\{\"lake\": 2, \"pings\": [20], \"hooks\": {after}}")
  wait(1s)
  followed = appearance(tab)
  tab.reload()
  wait(1s)
  expect followed == appearance(tab)
}

test "the search goes on when nothing more can be saved" {
  tab = open_game()
  ping_from(tab, [62])
  tab.set_storage_full(true)
  for key in [".", "d", "m", ".", "d", "right", "p"] { tab.press(key) }
  expect log_column(tab, "From") == ["62 m", "63 m"] and tab.count(css(".mark")) == 1
  expect log_column(tab, "Discounted") == ["2", "0"]
}
