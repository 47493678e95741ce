import test_tabs { css }
import ./playing { log_column, open_game, ping_from }

with test_tabs

test "the log lists the pings as they were sent, and opens any one's trace" {
  tab = open_game()
  expect tab.is_visible("No pings yet.")
  ping_from(tab, [62, 30, 50])
  expect log_column(tab, "Ping") == ["1", "2", "3"]
  expect log_column(tab, "From") == ["62 m", "30 m", "50 m"]

  // From there, the only metal to be heard is the vane.
  tab.click("Study ping 2")
  expect tab.is_visible("Ping 2, from 30 m")
  tab.click("Later echo")
  tab.click("Discount")
  blips = tab.count(css(".lane path"))
  expect tab.texts(css(".logbook tr:nth-child(2) td")) == ["2", "30 m", "{blips}", "1", "1"]
  expect log_column(tab, "Discounted") == ["0", "1", "0"]
}

test "the log has room for every ping" {
  set_time_limit(120s)
  tab = open_game()
  positions = List.filled_by(16, i => 95 - 6 * i)
  ping_from(tab, positions)
  expect log_column(tab, "From") == positions.map(position => "{position} m")
  tab.type("Boat", "50")
  expect tab.is_disabled("Ping") and tab.texts(css("#pings-left")) == ["0"]
}
