import test_tabs { BrowserTab, css }
import ./playing { aim, mark_at, open_game, open_lake_40, ping_from }

with test_tabs

// The number of the ping whose trace is open, and how far away its picked blip is.
fn picked(tab: BrowserTab) -> (Text, Text) {
  title = tab.texts(css(`[aria-label="Trace"] h2`))[0]
  (title.cut(',').0, tab.texts(css("#picked"))[0].cut_text(", so ").1 else "")
}

test "G goes round the gold at the sight by ping and by delay, and skips what's discounted" {
  set_time_limit(120s)
  tab = open_lake_40()
  aim(tab, (68, 2890))
  expect tab.texts(css("#agreeing")) == ["3 pings"]
  for (ping, range) in [(3, "43.1"), (4, "34.1"), (6, "30.9"), (6, "31.0"), (3, "43.1")] {
    tab.press("g")
    expect picked(tab) == ("Ping {ping}", "{range} m away.")
    expect tab.count(css("svg.voice-metal path.picked")) == 1
  }

  tab.press("d")
  expect tab.texts(css("#agreeing")) == ["2 pings"]
  for ping in [4, 6, 6, 4] {
    tab.press("g")
    expect picked(tab).0 == "Ping {ping}"
  }
}

test "it goes on from any picked echo, or from the very first, and takes set-aside arcs too" {
  set_time_limit(120s)
  tab = open_lake_40()
  mark_at(tab, [(68, 2890)])
  tab.click("Study ping 5")
  tab.click("Study gold here")
  expect picked(tab) == ("Ping 3", "43.1 m away.") and tab.count(css("path.picked.set-aside")) == 1

  // These are the last echo of ping 4, and the first.
  for (step, next) in [("Earlier echo", "Ping 6"), ("Later echo", "Ping 4")] {
    tab.click("Study ping 4")
    tab.click(step)
    tab.click("Study gold here")
    expect picked(tab).0 == next
  }
}

test "with no gold at the sight, there's nothing to study" {
  tab = open_game()
  ping_from(tab, [86])
  tab.click("Study gold here")
  tab.click("Discount")
  expect tab.is_disabled("Study gold here")
  tab.press("g")
  expect picked(tab) == ("Ping 1", "15.2 m away.")
}
