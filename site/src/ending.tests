import test_tabs { TestColor, css, wait }
import ./playing {
  circles, hook_from, ink, mark_at, marks_column, open_game, open_lake_40, pick_ring, ping_from,
  resume_game,
}

with test_tabs

test "the valley is drawn only once the search is over" {
  tab = open_game()
  hook_from(tab, 20)
  expect tab.count(css("#valley")) == 0
  hook_from(tab, 56)

  // The ridge of a red roof is 24.2 m down.
  roof = ink(tab, "valley", 50.0, 24.6)
  expect roof.a == 255 and roof.r > roof.b
  expect ink(tab, "valley", 50.0, 23.8).a < 255
}

test "at the end, an echo shows its real path, and the discounts are judged" {
  tab = open_game()
  ping_from(tab, [50])

  // The first is the bell's ghost, and the second came straight from the vane.
  for range in [3280.0, 3900.0] {
    pick_ring(tab, range)
    tab.click("Discount")
  }

  wait(1s)
  expect ink(tab, "moving", 68.0, 7.6).a == 0
  hook_from(tab, 56)
  expect ink(tab, "moving", 68.0, 7.6).a > 200
  expect tab.is_visible("You discounted 2 echoes, of which 1 had bounced twice.")
  expect tab.is_disabled("Restore")
  expect tab.texts(css("#picked"))
    == ["Metal, after 52.1 ms, so 39.1 m away. It came straight back."]
  pick_ring(tab, 3280.0)
  expect tab.has_text(css("#picked"), "It bounced twice, off metal and mud.")
}

test "at the end, each mark is shown as right or wrong, and can't be changed" {
  set_time_limit(120s)
  tab = open_lake_40()
  mark_at(tab, [(26, 1890), (26, 1720), (39, 2230), (62, 3190)])
  tab.click("Lower hook")
  wait(1900ms)
  expect tab.count(css(".right, .wrong")) == 0 and not tab.has_text(css("aside"), "You marked")
  wait(600ms)
  expect tab.is_visible("The bell is raised")
  expect tab.is_visible("You marked 1 of 4 weathervanes.")
  expect tab.is_visible("Your marks set aside 4 of the bell's echoes.")

  tab.press("m")
  expect marks_column(tab, "Place") == [
    "26 m along, 17.2 m down Right",
    "26 m along, 18.9 m down Right",
    "39 m along, 22.3 m down Wrong",
    "62 m along, 31.9 m down Wrong",
  ]
  expect tab.count(css(`.mark.right[style*="left: 26%"]`)) == 2
    and tab.count(css(".mark.wrong")) == 2

  tab.click("Next lake")
  expect tab.has_text(css("#tally"), "Lake 41 ") and tab.is_visible("No marks yet.")
}

test "the end speaks of marks only if there are some, and of the bell only if they hid it" {
  is_marked = each(false, true)
  tab = resume_game(`{"pings": [50], "hooks": [5, 6]}`)
  if is_marked { mark_at(tab, [(20, 500)]) }
  hook_from(tab, 7)
  expect tab.is_visible("You marked 0 of 1 weathervane.") == is_marked
  expect tab.has_text(css("aside"), "You marked") == is_marked
  expect not tab.has_text(css("aside"), "Your marks set aside")
}

test "a miss has a line and a cross in the color of what it struck, and a catch has neither" {
  set_time_limit(120s)
  gold = TestColor { r: 255, g: 205, b: 95, a: 255 }
  blue = TestColor { r: 150, g: 180, b: 255, a: 255 }
  tab = resume_game(`{"lake": 40}`)
  for position in [26, 53] { hook_from(tab, position) }
  for is_over in [false, true] {
    if is_over { hook_from(tab, 62) }
    expect ink(tab, "arcs", 26.0, 18.7) == gold and ink(tab, "arcs", 53.0, 32.8) == blue
    for x in [26.0, 53.0] { expect 0 < ink(tab, "arcs", x, 1.0).a < 128 }
    expect circles(tab) == ["(53, 32.8) 9.04"]
  }

  expect ink(tab, "arcs", 62.0, 31.9).a == 0 and ink(tab, "arcs", 62.0, 1.0).a == 0
  expect tab.count(css(".cross")) == 2
  chart = tab.bounding_box(css(".chart"))
  scale = chart.width / 100.0
  for (voice, x, depth) in [("metal", 26.0, 18.7), ("stone", 53.0, 32.8)] {
    cross = tab.bounding_box(css(".cross.voice-{voice}"))
    expect (cross.x + cross.width / 2.0).is_near(chart.x + x * scale, 0.5)
    expect (cross.y + cross.height / 2.0).is_near(chart.y + (9.0 + depth) * scale, 0.5)
    expect cross.width.is_near(1.4 * scale, 0.5) and cross.height.is_near(1.4 * scale, 0.5)
  }
}
