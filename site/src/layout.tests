import test_tabs { BrowserTab, css, open_blank_tab }

with test_tabs

data Screen { width: Int, height: Int }

fn open_on(screen: Screen) -> BrowserTab {
  tab = open_blank_tab()
  tab.add_touch_screen()
  tab.resize(screen.width, screen.height)
  tab.store(:local, "voyage", `{"lake": 40}`)
  tab.visit("/")
  tab.set_frame_rate(4)
  tab
}

fn Screen.shows_all_of(self, tab: BrowserTab, target: Str) -> Bool {
  box = tab.bounding_box(target)
  0.0 <= box.x <= F64(@width) - box.width and 0.0 <= box.y <= F64(@height) - box.height
}

const needed_to_play: List<Text> = [css(".chart"), "Ping", "Lower hook"]

test "a phone that's held sideways can be played, and swipes reach the rest of the page" {
  set_time_limit(120s)
  screen = each(Screen { width: 844, height: 390 }, Screen { width: 667, height: 375 })
  tab = open_on(screen)
  for target in needed_to_play { expect screen.shows_all_of(tab, target) }
  chart = tab.bounding_box(css(".chart"))
  expect chart.width >= 370.0

  tab.finger_down(css(".chart"), 0.2 * chart.width, 0.8 * chart.height)
  tab.finger_move(css(".chart"), 0.6 * chart.width, 0.2 * chart.height)
  tab.finger_up()
  expect tab.bounding_box(css(".chart")) == chart
  tab.tap("Ping")
  expect tab.is_visible("Ping 1, from 60 m")

  // Each swipe starts well in from the right edge, where a thumb would.
  for target in ["Mark vane", css(".lanes"), css(".logbook table")] {
    for _ in 0..8 {
      if screen.shows_all_of(tab, target) { break }
      (x, y) = (F64(screen.width - 90), 250.0 - tab.bounding_box(css("main")).y)
      tab.finger_down(css("main"), x, y)
      tab.finger_move(css("main"), x, y - 150.0)
      tab.finger_up()
    }

    expect screen.shows_all_of(tab, target) and not tab.overflows_horizontally(css("html"))
  }
}
