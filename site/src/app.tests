import test_tabs { css }
import ./playing {
  Screen, advice, aim, hook_from, mark_at, open_game, open_lake_40, ping_from, resume_game,
  vanes_of_lake_40,
}

with test_tabs

test "the sound stays off after a reload" {
  tab = open_game()
  tab.click("Sound on")
  tab.reload()
  expect tab.is_visible("Sound off")
}

test "the tale gives way to the first ping, and the advice follows the search" {
  tab = open_game()
  expect tab.count(css(".tale")) == 1 and advice(tab)[0] == "Send a ping"
  ping_from(tab, [40])
  expect tab.count(css(".tale")) == 0 and advice(tab)[0] == "Each echo is an arc"
  ping_from(tab, [50, 60])
  expect advice(tab)[0] == "Follow the gold"
}

test "the page fits a phone, where a touch that's interrupted lets go of the boat" {
  tab = open_game(touch_screen: Screen { width: 360, height: 740 })
  width = tab.bounding_box(css(".chart")).width
  tab.finger_down(css(".chart"), 0.2 * width, 10.0)
  tab.finger_move(css(".chart"), 0.6 * width, 10.0)
  tab.cancel_touch()
  tab.point_at(css(".chart"), 0.9 * width, 10.0)
  tab.tap("Ping")
  expect tab.is_visible("Ping 1, from 60 m")
  expect not tab.overflows_horizontally(css("html"))
}

test "the advice and the help teach marking, and don't count on sketched mud" {
  tab = resume_game(
    each(
      `{"pings": [40, 50, 60]}`,
      `{"lake": 7, "pings": [1, 2, 3, 4, 5, 6, 7]}`,
      `{"hooks": [86]}`,
    )
  )
  expect advice(tab)[1].contains("press Mark vane") and not advice(tab)[1].contains("green mud")
  tab.click("How to play")
  expect tab.has_text(css(".help"), "press Mark vane")
}

test "the help warns that the sketch isn't sure of a roof" {
  tab = open_game()
  tab.click("How to play")
  expect tab.has_text(css(".help"), "It can miss a roof, or lose one.")
}

test "the marks, their buttons and their readings fit a phone and the side of a wide screen" {
  set_time_limit(120s)
  tab = open_lake_40()
  mark_at(tab, vanes_of_lake_40)
  aim(tab, (54, 3900))
  for is_over in [false, true] {
    if is_over { hook_from(tab, 62) }
    for width in [390, 1280] {
      tab.resize(width, 800)
      for part in ["html", "#agreeing", ".panel:has(#agreeing)", ".mark-list"] {
        expect not tab.overflows_horizontally(css(part))
      }

      for part in [css(".mark-list table"), css("button", text: "Study gold here")] {
        (box, panel) = (tab.bounding_box(part), tab.bounding_box(css(".mark-list")))
        expect box.x + box.width <= panel.x + panel.width
      }
    }
  }
}

test "the longest reading fits on one line" {
  set_time_limit(120s)
  pings = List.filled_by(16, i => "{99 - 2 * i}").join(", ")
  tab = resume_game("\{\"pings\": [{pings}]}")
  aim(tab, (86, 1520))
  for width in [390, 1280] {
    tab.resize(width, 800)
    height = tab.bounding_box(css("#agreeing")).height
    tab.click("Mark vane")
    expect tab.texts(css("#agreeing")) == ["0 pings, 16 set aside"]
    expect tab.bounding_box(css("#agreeing")).height.is_near(height, 2.0)
    expect not tab.overflows_horizontally(css("#agreeing"))
    tab.click("Remove mark")
  }
}

test "random clicks and keys don't break the page" {
  set_time_limit(120s)
  open_game().run_random_steps(40)
}
