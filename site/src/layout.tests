import test_tabs { BrowserTab, css }
import ./playing {
  Screen, aim, hook_from, mark_at, open_game, open_lake_40, resume_game, vanes_of_lake_40,
}

with test_tabs

const fresh_lake_40 = `{"lake": 40}`

fn is_all_on(screen: Screen, tab: BrowserTab, target: Str) -> Bool {
  box = tab.bounding_box(target)
  0.0 <= box.x <= F64(screen.width) - box.width and 0.0 <= box.y <= F64(screen.height) - box.height
}

const needed_to_play: List<Text> = [css(".chart"), "Ping", "Lower hook"]

test "a phone that's held sideways can be played, and swipes reach the rest of the page" {
  set_time_limit(120s)
  screen = each(Screen { width: 844, height: 390 }, Screen { width: 667, height: 375 })
  tab = open_game(save: fresh_lake_40, touch_screen: screen)
  for target in needed_to_play { expect is_all_on(screen, tab, target) }
  chart = tab.bounding_box(css(".chart"))
  expect chart.width >= 370.0

  tab.finger_down(css(".chart"), 0.2 * chart.width, 0.8 * chart.height)
  tab.finger_move(css(".chart"), 0.6 * chart.width, 0.2 * chart.height)
  tab.finger_up()
  expect tab.bounding_box(css(".chart")) == chart
  tab.tap("Ping")
  expect tab.is_visible("Ping 1, from 60 m")

  // Each swipe starts well in from the right edge, where a thumb would.
  for target in ["Mark vane", css(".lanes"), css(".logbook table")] {
    for _ in 0..8 {
      if is_all_on(screen, tab, target) { break }
      (x, y) = (F64(screen.width - 90), 250.0 - tab.bounding_box(css("main")).y)
      tab.finger_down(css("main"), x, y)
      tab.finger_move(css("main"), x, y - 150.0)
      tab.finger_up()
    }

    expect is_all_on(screen, tab, target) and not tab.overflows_horizontally(css("html"))
  }
}

// From the smallest phones to the largest, in pixels.
const phones = [(320, 568), (360, 640), (375, 667), (360, 800), (390, 844), (412, 915), (480, 1040)]

test "any phone shows the chart and both buttons, and turning it never shrinks the chart" {
  set_time_limit(120s)
  tab = open_game(save: fresh_lake_40, touch_screen: Screen { width: 390, height: 844 })
  for (short, long) in phones {
    var upright_width = 0.0

    // A browser's bars can take 100 pixels from the height.
    for (width, height) in [(short, long), (long, short), (long, max(short - 100, 260))] {
      tab.resize(width, height)
      screen = Screen { width, height }
      for target in needed_to_play { expect is_all_on(screen, tab, target) }
      chart = tab.bounding_box(css(".chart"))
      if width == short { upright_width = chart.width }
      expect chart.width >= upright_width and not tab.overflows_horizontally(css("html"))
      expect not chart.overlaps(tab.bounding_box(css(".controls")))
    }
  }
}

test "an upright phone and a wide screen have the controls under the chart" {
  (width, height, chart_width) = each((390, 844, 370.8), (1280, 800, 908.0))
  tab = open_game(save: fresh_lake_40, touch_screen: Screen { width, height })
  (chart, controls) = (tab.bounding_box(css(".chart")), tab.bounding_box(css(".controls")))
  expect chart.width.is_near(chart_width, 0.1)
  expect (controls.x, controls.width) == (chart.x, chart.width)
  expect controls.y.is_near(chart.y + chart.height + 11.2, 0.1)
}

test "the page fits a phone, where a touch that's interrupted lets go of the boat" {
  tab = open_game(touch_screen: Screen { width: 360, height: 740 })
  width = tab.bounding_box(css(".chart")).width
  tab.finger_down(css(".chart"), 0.2 * width, 10.0)
  tab.finger_move(css(".chart"), 0.6 * width, 10.0)
  tab.cancel_touch()
  tab.point_at(css(".chart"), 0.9 * width, 10.0)
  tab.tap("Ping")
  expect tab.is_visible("Ping 1, from 60 m")
  expect not tab.overflows_horizontally(css("html"))
}

test "the marks, their buttons and their readings fit a phone and the side of a wide screen" {
  set_time_limit(120s)
  tab = open_lake_40()
  mark_at(tab, vanes_of_lake_40)
  aim(tab, (54, 3900))
  for is_over in [false, true] {
    if is_over { hook_from(tab, 62) }
    for width in [390, 1280] {
      tab.resize(width, 800)
      for part in ["html", "#agreeing", ".panel:has(#agreeing)", ".mark-list"] {
        expect not tab.overflows_horizontally(css(part))
      }

      for part in [css(".mark-list table"), css("button", text: "Study gold here")] {
        (box, panel) = (tab.bounding_box(part), tab.bounding_box(css(".mark-list")))
        expect box.x + box.width <= panel.x + panel.width
      }
    }
  }
}

test "the longest reading fits on one line" {
  set_time_limit(120s)
  pings = List.filled_by(16, i => "{99 - 2 * i}").join(", ")
  tab = resume_game("\{\"pings\": [{pings}]}")
  aim(tab, (86, 1520))
  for width in [390, 1280] {
    tab.resize(width, 800)
    height = tab.bounding_box(css("#agreeing")).height
    tab.click("Mark vane")
    expect tab.texts(css("#agreeing")) == ["0 pings, 16 set aside"]
    expect tab.bounding_box(css("#agreeing")).height.is_near(height, 2.0)
    expect not tab.overflows_horizontally(css("#agreeing"))
    tab.click("Remove mark")
  }
}
