import test_tabs { css, wait }
import ./playing {
  advice, aim, circle, circles, hook_from, ink, open_game, open_lake_40, resume_game,
}

with test_tabs

test "a near miss is answered once the hook lands, and no sooner" {
  tab = open_lake_40()
  tab.type("Boat", "59")
  tab.click("Lower hook")
  wait(1900ms)
  expect not tab.screen().contains("knock") and circles(tab) == []
  wait(200ms)
  expect advice(tab) == [
    "Only mud",
    "Your hook at 59 m stopped 34.6 m down. It has to come within a meter of the bell. The bell echoes the knock from 4.0 m away.",
  ]
  expect circles(tab) == ["(59, 34.6) 4.03"]
}

test "a hook on stone is answered from 9.04 m, and not from 10.04 m" {
  tab = open_lake_40()
  hook_from(tab, 53)
  expect advice(tab) == [
    "A scrape of stone",
    "Your hook at 53 m stopped 32.8 m down. The bell lies in the open, on the mud. The bell echoes the knock from 9.0 m away.",
  ]
  hook_from(tab, 52)
  expect advice(tab) == [
    "A scrape of stone",
    "Your hook at 52 m stopped 32.8 m down. The bell lies in the open, on the mud.",
  ]
  expect circles(tab) == ["(53, 32.8) 9.04"]
}

test "a hook that's 6 m to the side of the bell, but far above it, isn't answered" {
  tab = open_lake_40()
  hook_from(tab, 68)
  expect advice(tab)[1]
    == "Your hook at 68 m stopped 21.3 m down. The bell lies in the open, on the mud."
  expect circles(tab) == []
}

test "a hook on a weathervane is answered, with no pings sent" {
  tab = resume_game(`{"lake": 23}`)
  hook_from(tab, 69)
  expect advice(tab) == [
    "A weathervane",
    "Your hook at 69 m stopped 18.2 m down. Vanes ring too, but they stand on roofs. Put the sight there, and press Mark vane. The bell echoes the knock from 8.3 m away.",
  ]
  expect circles(tab) == ["(69, 18.2) 8.34"]
}

test "a knock isn't answered through a roof, though the bell is only 5.5 m away" {
  tab = open_game()
  hook_from(tab, 53)
  expect advice(tab)[1]
    == "Your hook at 53 m stopped 26.5 m down. The bell lies in the open, on the mud."
  expect circles(tab) == []
}

test "a knock isn't a ping, and its circle outlasts a mark, hidden arcs and the winning hook" {
  set_time_limit(120s)
  tab = open_lake_40()
  rows = tab.texts(css(".logbook tbody tr"))
  blips = tab.count(css(".lane path"))
  hook_from(tab, 59)
  aim(tab, (62, 3190))
  expect tab.texts(css("dd")) == ["0", "2", "4 pings"]
  expect rows.size == 7 and tab.texts(css(".logbook tbody tr")) == rows
  expect blips > 0 and tab.count(css(".lane path")) == blips
  tab.click("Mark vane")
  expect tab.texts(css("#agreeing")) == ["0 pings, 4 set aside"]
  tab.click("Show metal arcs")
  expect circles(tab) == ["(59, 34.6) 4.03"] and tab.is_visible(circle)
  hook_from(tab, 61)
  expect advice(tab)[0] == "The bell is raised" and circles(tab) == ["(59, 34.6) 4.03"]
}

test "the last hook gets its circle and the usual closing words, and the next lake has none" {
  set_time_limit(120s)
  tab = open_lake_40()
  for position in [53, 65, 59] { hook_from(tab, position) }
  expect circles(tab) == ["(53, 32.8) 9.04", "(65, 32.7) 3.1", "(59, 34.6) 4.03"]
  expect advice(tab) == [
    "The lake keeps its bell",
    "That was your last hook. The bell lies 62 m along and 31.9 m down.",
  ]
  tab.click("Next lake")
  expect tab.has_text(css("#tally"), "Lake 41 ") and circles(tab) == []
}

test "a circle lies over its hook's cross, on a phone and on a wide screen" {
  set_time_limit(120s)
  tab = resume_game(`{"lake": 40, "hooks": [59]}`)
  tab.resize(each(390, 1280), 800)
  (chart, ring) = (tab.bounding_box(css(".chart")), tab.bounding_box(circle))
  scale = chart.width / 100.0
  expect (ring.x + ring.width / 2.0).is_near(chart.x + 59.0 * scale, 0.5)
  expect (ring.y + ring.height / 2.0).is_near(chart.y + (9.0 + 34.6) * scale, 0.5)
  expect ring.width.is_near(8.06 * scale, 0.5) and ring.height.is_near(8.06 * scale, 0.5)
  expect ink(tab, "arcs", 59.0, 34.6).a == 255
}

test "the help explains the knock, and that it can be blocked" {
  tab = open_game()
  tab.click("How to play")
  expect tab.has_text(
    css(".help"),
    "the bell echoes the knock from up to 10 m away, unless something solid is in between",
  )
}
