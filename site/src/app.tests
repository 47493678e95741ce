import test_tabs { css }
import ./playing { advice, open_game, ping_from }

with test_tabs

test "the sound stays off after a reload" {
  tab = open_game()
  tab.click("Sound on")
  tab.reload()
  expect tab.is_visible("Sound off")
}

test "the tale gives way to the first ping, and the advice follows the search" {
  tab = open_game()
  expect tab.count(css(".tale")) == 1 and advice(tab)[0] == "Send a ping"
  ping_from(tab, [40])
  expect tab.count(css(".tale")) == 0 and advice(tab)[0] == "Each echo is an arc"
  ping_from(tab, [50, 60])
  expect advice(tab)[0] == "Follow the gold"
}

test "the page fits a phone, where a touch that's interrupted lets go of the boat" {
  tab = test_tabs.open_blank_tab()
  tab.add_touch_screen()
  tab.resize(360, 740)
  tab.visit("/")
  tab.set_frame_rate(4)
  width = tab.bounding_box(css(".chart")).width
  tab.finger_down(css(".chart"), 0.2 * width, 10.0)
  tab.finger_move(css(".chart"), 0.6 * width, 10.0)
  tab.cancel_touch()
  tab.point_at(css(".chart"), 0.9 * width, 10.0)
  tab.tap("Ping")
  expect tab.is_visible("Ping 1, from 60 m")
  expect not tab.overflows_horizontally(css("html"))
}

test "random clicks and keys don't break the page" {
  set_time_limit(120s)
  open_game().run_random_steps(40)
}
