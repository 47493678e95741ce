import test_tabs { BrowserTab, css, wait }
import ./playing {
  aim, ink, mark_at, marks_column, open_lake_40, pick_ring, ping_from, resume_game,
  vanes_of_lake_40,
}

with test_tabs

fn reading_at(tab: BrowserTab, place: (Int, Int)) -> Text {
  aim(tab, place)
  tab.texts(css("#agreeing")).join("|")
}

test "marking the vanes thins a false crossing, and leaves the bell's" {
  set_time_limit(120s)
  tab = open_lake_40()
  expect reading_at(tab, (54, 3900)) == "4 pings" and tab.count(css(".convincing")) == 1
  mark_at(tab, vanes_of_lake_40)
  expect marks_column(tab, "Place").map(place => Text(place[..4]))
    == ["26 m", "39 m", "70 m", "89 m"]
  expect marks_column(tab, "Sets aside") == ["6 arcs", "7 arcs", "6 arcs", "5 arcs"]
  expect reading_at(tab, (26, 1890)) == "0 pings, 6 set aside"
  expect reading_at(tab, (54, 3900)) == "2 pings, 2 set aside"
    and tab.count(css(".convincing")) == 0
  expect reading_at(tab, (62, 3190)) == "4 pings"
}

test "an arc that two marks share counts for both, and comes back when both are gone" {
  set_time_limit(120s)
  tab = open_lake_40()
  mark_at(tab, [(39, 2410), (54, 3900)])
  expect marks_column(tab, "Sets aside") == ["7 arcs", "4 arcs"]
  aim(tab, (39, 2410))
  tab.click("Remove mark")
  expect reading_at(tab, (39, 2410)) == "6 pings, 1 set aside"
  aim(tab, (54, 3900))
  tab.click("Remove mark")
  expect reading_at(tab, (39, 2410)) == "7 pings"
}

test "a later ping's arc is set aside too, and a discounted echo never is" {
  set_time_limit(120s)
  tab = resume_game(`{"lake": 40, "pings": [7, 21, 36]}`)
  mark_at(tab, [(26, 1890)])
  expect reading_at(tab, (26, 1890)) == "0 pings, 3 set aside"
  ping_from(tab, [50])
  expect reading_at(tab, (26, 1890)) == "0 pings, 4 set aside"
    and marks_column(tab, "Sets aside") == ["4 arcs"]

  tab.click("Study ping 1")
  pick_ring(tab, 2665.0)
  expect tab.count(css(`path.picked.set-aside[d^="M2665 "]`)) == 1
  tab.click("Discount")
  expect reading_at(tab, (26, 1890)) == "0 pings, 3 set aside"
    and marks_column(tab, "Sets aside") == ["3 arcs"]
  expect tab.count(css("path.set-aside")) == 0
  tab.click("Remove mark")
  expect reading_at(tab, (26, 1890)) == "3 pings"
  expect tab.count(css(`path.discounted[d^="M2665 "]`)) == 1
}

test "an arc that's set aside leaves the chart, and is grey while it passes through the sight" {
  // The vane's arc is 15.2 m from the boat, so it also passes 9.12 m to the west and 12.16 m down.
  tab = resume_game(`{"pings": [86]}`)
  aim(tab, (86, 1520))
  wait(1s)
  gold = ink(tab, "moving", 76.88, 12.16)
  expect ink(tab, "arcs", 76.88, 12.16).a > 100 and gold.a > 100 and gold.r > gold.b + 100

  tab.click("Mark vane")
  wait(1s)
  grey = ink(tab, "moving", 76.88, 12.16)
  expect ink(tab, "arcs", 76.88, 12.16).a == 0
  expect grey.a > 100 and (Int(grey.r) - Int(grey.b)).abs() < 20

  aim(tab, (86, 900))
  wait(1s)
  expect ink(tab, "moving", 76.88, 12.16).a == 0
}

test "a ping's wave doesn't draw an arc that's set aside" {
  is_marked = each(false, true)
  tab = resume_game("\{}")
  if is_marked { mark_at(tab, [(86, 1520)]) }
  aim(tab, (86, 900))
  tab.click("Ping")
  wait(1s)
  expect (ink(tab, "moving", 76.88, 12.16).a == 0) == is_marked
}
