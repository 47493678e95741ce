// Two tabs that share one voyage. Where a test calls `store`, that stands for the other tab's save.
import test_tabs { BrowserTab, TestColor, css, wait }
import ./playing {
  advice, aim, circles, hook_from, ink, log_column, mark_at, marks_column, open_game, open_lake_40,
  ping_from, resume_game,
}

with test_tabs

test "two tabs add to the same log, even while one has its hook going down" {
  set_time_limit(120s)
  (first, second) = (open_game(), open_game())
  ping_from(first, [62])
  first.click("Lower hook")
  ping_from(second, [20])
  wait(1s)
  for tab in [first, second] {
    expect log_column(tab, "From") == ["62 m", "20 m"] and tab.texts(css("#hooks-left")) == ["2"]
    expect advice(tab)[1].starts_with("Your hook at 62 m")
  }
}

test "a hook that's going down is dropped if another tab moves on to a new lake" {
  tab = open_game()
  tab.click("Lower hook")
  tab.store(:local, "voyage", `{"lake": 2}`)
  wait(3s)
  expect tab.has_text(css("#tally"), "Lake 2 ") and tab.texts(css("#hooks-left")) == ["3"]
}

test "another tab's stale save can't shorten or reorder this tab's log" {
  set_time_limit(120s)
  tab = open_game()
  ping_from(tab, [62, 30])
  tab.store(:local, "voyage", `{"lake": 1, "pings": [62]}`)
  wait(1s)
  expect log_column(tab, "From") == ["62 m", "30 m"]
  tab.store(:local, "voyage", `{"lake": 1, "pings": [20, 30, 62]}`)
  wait(1s)
  expect log_column(tab, "From") == ["62 m", "30 m", "20 m"]
  tab.store(:local, "voyage", `{"lake": 1, "pings": [62, 40]}`)
  wait(1s)
  tab.reload()
  expect log_column(tab, "From") == ["62 m", "30 m", "20 m", "40 m"]
}

test "the log outlasts a save that's erased or damaged under it" {
  tab = resume_game(`{"lake": 2, "pings": [62, 30]}`)
  tab.store(:local, "voyage", each(none, some("junk")))
  wait(1s)
  expect tab.has_text(css("#tally"), "Lake 2 ") and log_column(tab, "From") == ["62 m", "30 m"]
}

test "a tab that starts afresh on a damaged save doesn't take this one back to lake 1" {
  set_time_limit(120s)
  tab = resume_game(`{"lake": 40, "earlier_bells": 39, "pings": [62, 30]}`)
  tab.store(:local, "voyage", "junk")
  fresh = open_game()
  ping_from(fresh, [10])
  fresh.reload()
  for open in [tab, fresh] {
    expect open.texts(css("#tally")) == ["Lake 40 · 4 weathervanes · 39 bells raised"]
    expect log_column(open, "From") == ["62 m", "30 m"]
  }
}

test "a raised bell outlasts another tab's ping that was saved over it" {
  set_time_limit(120s)
  tab = open_game()
  hook_from(tab, 56)
  tab.store(:local, "voyage", `{"lake": 1, "pings": [20]}`)
  wait(1s)
  tab.reload()
  expect advice(tab)[0] == "The bell is raised" and log_column(tab, "From") == ["20 m"]
}

test "a ping doesn't overwrite one that this tab hasn't heard of yet" {
  tab = open_game()
  tab.store(:local, "voyage", `{"lake": 1, "pings": [20]}`, is_heard: false)
  ping_from(tab, [62])
  tab.reload()
  expect log_column(tab, "From") == ["20 m", "62 m"]
}

test "a hook doesn't land in a new lake that this tab hasn't heard of yet" {
  tab = open_game()
  tab.store(:local, "voyage", `{"lake": 2, "pings": [20]}`, is_heard: false)
  tab.click("Lower hook")
  wait(3s)
  expect tab.has_text(css("#tally"), "Lake 2 ") and tab.texts(css("#hooks-left")) == ["3"]
  expect log_column(tab, "From") == ["20 m"]
}

test "a ping isn't spent in a new lake that this tab hasn't heard of yet" {
  tab = open_game()
  tab.store(:local, "voyage", `{"lake": 7, "pings": [20]}`, is_heard: false)
  ping_from(tab, [55])
  expect tab.has_text(css("#tally"), "Lake 7 ") and log_column(tab, "From") == ["20 m"]
}

test "no move that's made on the chart of one lake changes another lake's save" {
  set_time_limit(120s)
  (move, shown, saved) = each(
    ("Ping", "[]", "[]"),
    ("Lower hook", "[]", "[]"),
    ("Discount", "[]", "[]"),
    ("Mark vane", "[]", "[]"),
    ("Next lake", "[56]", "[81]"),
  )
  tab = resume_game("\{\"lake\": 1, \"pings\": [62], \"hooks\": {shown}}")
  tab.click("Later echo")
  newer = "\{\"lake\": 2, \"pings\": [20], \"hooks\": {saved}}"
  tab.store(:local, "voyage", newer, is_heard: false)
  tab.click(move)
  wait(3s)
  expect tab.has_text(css("#tally"), "Lake 2 ") and tab.stored(:local, "voyage") == newer
}

// The page's words, and samples from across each canvas that's painted from the search.
fn appearance(tab: BrowserTab) -> (Text, List<TestColor>) {
  var colors = List<TestColor>()
  for layer in ["arcs", "valley"].filter(id => tab.count(css("canvas#{id}")) > 0) {
    for x in 5..100 by 15 { colors.push(ink(tab, layer, F64(x), 24.6)) }
  }

  (tab.screen(), colors)
}

test "a tab that follows another into a new lake shows just what a fresh tab does" {
  set_time_limit(120s)
  (before, after) = (each("[5]", "[56]"), each("[35]", "[5, 6, 7]"))
  tab = resume_game("\{\"lake\": 1, \"pings\": [50], \"hooks\": {before}}")
  tab.click("Later echo")
  tab.store(:local, "voyage", "\{\"lake\": 2, \"pings\": [20], \"hooks\": {after}}")
  wait(1s)
  followed = appearance(tab)
  tab.reload()
  wait(1s)
  expect followed == appearance(tab)
}

test "a tab that wakes to find a later lake finished shows that lake's valley" {
  tab = resume_game(`{"lake": 1, "hooks": [56]}`)
  expect ink(tab, "valley", 50.0, 24.6).a == 255
  tab.store(:local, "voyage", `{"lake": 2, "hooks": [81]}`)
  wait(1s)

  // Lake 1 has a roof here, and lake 2 has open water.
  expect tab.has_text(css("#tally"), "Lake 2 ") and ink(tab, "valley", 50.0, 24.6).a < 255
}

test "a mark that's removed in one tab stays removed in both" {
  set_time_limit(120s)
  first = open_lake_40()
  second = open_game()
  mark_at(first, [(26, 1890)])
  wait(1s)
  expect marks_column(second, "Place") == ["26 m along, 18.9 m down"]
  aim(second, (26, 1890))
  second.click("Remove mark")
  mark_at(first, [(39, 2410)])
  wait(1s)
  for tab in [first, second] {
    expect marks_column(tab, "Place") == ["39 m along, 24.1 m down"]
  }

  for tab in [first, second] {
    tab.reload()
    expect marks_column(tab, "Place") == ["39 m along, 24.1 m down"]
  }
}

test "the button does what it says, even if another tab has just done the same" {
  (unmarked, marked) = (`{"marks": []}`, `{"marks": [{"position": 30, "depth": 1500}]}`)
  (button, made) = each(("Mark vane", 1), ("Remove mark", 0))
  tab = resume_game(if made == 1 { unmarked } else { marked })
  tab.store(:local, "voyage", if made == 1 { marked } else { unmarked }, is_heard: false)
  tab.click(button)
  expect marks_column(tab, "Place").size == made
  tab.reload()
  expect marks_column(tab, "Place").size == made
}

test "no mark is made in a search that another tab has just ended" {
  tab = open_game()
  tab.store(:local, "voyage", `{"hooks": [56], "marks": []}`, is_heard: false)
  tab.click("Mark vane")
  expect tab.is_visible("Next lake") and tab.is_visible("No marks yet.")
}

// The page wrote this before there were knocks.
const save_before_knocks = `{"lake":40,"laps":0,"earlier_bells":0,"pings":[7,21,36,50,64,79,93],"hooks":[67],"discounted":[],"marks":[],"lake_fingerprint":1451304322,"log_fingerprint":1337126544}`

test "a miss in an older save gets its circle, and tabs and reloads agree" {
  set_time_limit(120s)
  first = resume_game(save_before_knocks)
  expect circles(first) == ["(67, 32.3) 5.01"]
  expect advice(first)[1].ends_with(" The bell echoes the knock from 5.0 m away.")
  second = open_game()
  hook_from(second, 59)
  for tab in [first, second] {
    for is_reloaded in [false, true] {
      if is_reloaded { tab.reload() }
      expect circles(tab) == ["(67, 32.3) 5.01", "(59, 34.6) 4.03"]
      expect advice(tab)[1].ends_with(" The bell echoes the knock from 4.0 m away.")
    }
  }
}

// This is one of the limits in README.md.
test "a hook that's still sinking when this tab goes on isn't spent in the next lake" {
  tab = resume_game(`{"lake": 40}`)
  tab.type("Boat", "47")
  tab.click("Lower hook")
  tab.store(:local, "voyage", `{"lake": 40, "hooks": [62]}`)
  tab.click("Next lake")
  expect tab.has_text(css("#tally"), "Lake 41 ") and advice(tab)[0] == "The line pays out"
  wait(3s)
  expect advice(tab)[0] == "Send a ping" and tab.texts(css("#hooks-left")) == ["3"]
}
