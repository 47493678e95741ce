import test_tabs { css, wait }
import ./playing {
  aim, hook_from, log_column, mark_at, marks_column, open_game, open_lake_40, resume_game,
  vanes_of_lake_40,
}
import ./samples { seven_pings }

with test_tabs

test "marks are listed from west to east, shallower first, and drawn where they were made" {
  set_time_limit(120s)
  tab = open_lake_40()
  expect tab.is_visible("No marks yet.") and tab.count(css(".mark")) == 0
  mark_at(tab, [(70, 1550), (26, 1890), (26, 950), (9, 4200)])
  expect marks_column(tab, "Place") == [
    "9 m along, 42.0 m down",
    "26 m along, 9.5 m down",
    "26 m along, 18.9 m down",
    "70 m along, 15.5 m down",
  ]
  expect tab.count(css(".mark")) == 4

  for _ in 0..3 {
    tab.click(css(".mark-list tbody tr:first-child button"))
    tab.click("Remove mark")
  }

  (chart, mark) = (tab.bounding_box(css(".chart")), tab.bounding_box(css(".mark")))
  expect (mark.x + mark.width / 2.0).is_near(chart.x + 0.7 * chart.width, 1.0)
  expect (mark.y + mark.height / 2.0).is_near(chart.y + chart.height * 24.5 / 52.0, 1.0)
}

test "with every mark made, the button works only within a meter of one" {
  set_time_limit(120s)
  tab = open_lake_40()
  mark_at(tab, vanes_of_lake_40)
  for place in [(26, 1990), (27, 1890)] {
    aim(tab, place)
    expect tab.is_enabled("Remove mark")
  }

  before = marks_column(tab, "Place")
  aim(tab, (26, 2000))
  expect tab.is_disabled("Mark vane")
  tab.press("m")
  expect marks_column(tab, "Place") == before and before.size == 4
}

test "holding M counts as one press, and a mark costs nothing" {
  tab = open_game()
  for made in [1, 0] {
    tab.key_down("m")
    for _ in 0..3 {
      tab.key_repeat("m")
      expect tab.count(css(".mark")) == made
    }

    tab.key_up("m")
    expect tab.texts(css("dd")) == ["16", "3", "0 pings"]
  }
}

test "choosing a mark moves the boat and the sight, except while a hook is going down" {
  set_time_limit(120s)
  tab = open_lake_40()
  mark_at(tab, [(26, 1890)])
  aim(tab, (5, 900))
  tab.click("Lower hook")
  expect tab.is_disabled("Go to 26 m along, 18.9 m down")
  wait(3s)
  expect tab.texts(css("output")) == ["5 m along", "9.0 m down"]
  tab.click("Go to 26 m along, 18.9 m down")
  expect tab.texts(css("output")) == ["26 m along", "18.9 m down"]
}

test "marks can change until a hook lands, so they don't tell whether it has won" {
  (position, is_over) = each((56, true), (40, false))
  tab = open_game()
  aim(tab, (position, 1500))
  tab.press("h")
  for made in [1, 0, 1] {
    tab.click(if made == 1 { "Mark vane" } else { "Remove mark" })
    expect tab.count(css(".mark")) == made
  }

  wait(3s)
  expect tab.is_disabled("Remove mark") == is_over
  tab.press("m")
  expect tab.count(css(".mark")) == (if is_over { 1 } else { 0 })
}

test "the next lake has no marks" {
  tab = open_game()
  mark_at(tab, [(86, 1520)])
  hook_from(tab, 56)
  expect tab.count(css(".mark")) == 1
  tab.click("Next lake")
  expect tab.count(css(".mark")) == 0 and tab.is_visible("No marks yet.")
}

// The last version of the page that had no marks wrote this.
const save_before_marks = `{"lake":40,"laps":0,"earlier_bells":39,"pings":[7,21,36,50,64,79,93],"hooks":[],"discounted":[{"ping":2,"echo":3}],"lake_fingerprint":1451304322,"log_fingerprint":1337126544}`

test "a save from before there were marks opens with none, and loses nothing" {
  tab = resume_game(save_before_marks)
  expect tab.texts(css("#tally")) == ["Lake 40 · 4 weathervanes · 39 bells raised"]
  expect log_column(tab, "From") == seven_pings.map(position => "{position} m")
  expect log_column(tab, "Discounted") == ["0", "0", "1", "0", "0", "0", "0"]
  expect tab.is_visible("No marks yet.")
}
