import test_tabs { BoundingBox, css }
import ./boat { afloat }
import ./echoes { listen }
import ./lake { Lake }
import ./playing { ink, open_game, pick_ring, ping_from, resume_game }

with test_tabs

test "picking a blip gives its delay and its distance" {
  tab = open_game()
  expect tab.is_visible("Each echo of a ping will leave a blip here.")
  ping_from(tab, [86])
  expect tab.is_visible("Ping 1, from 86 m") and tab.is_disabled("Discount")

  // Sound takes 20.3 ms to go 15.2 m down to the vane and back.
  pick_ring(tab, 1400.0)
  expect tab.texts(css("#picked")) == ["Metal, after 20.3 ms, so 15.2 m away."]
  expect tab.count(css(`path.picked[d^="M1520 "]`)) == 1

  // The vane hides the spire's tip, so next come its eaves, 2.5 m across and 22.2 m down.
  tab.click("Later echo")
  expect tab.texts(css("#picked")) == ["Stone, after 29.8 ms, so 22.3 m away."]
}

test "a discounted echo leaves the chart but not the trace, and can be restored" {
  tab = open_game()
  ping_from(tab, [86])
  blips = tab.count(css(".lane path"))
  tab.click("Later echo")
  tab.click("Discount")
  expect ink(tab, "arcs", 86.0, 15.2).a == 0 and tab.texts(css("#agreeing")) == ["0 pings"]
  expect tab.count(css(".lane path")) == blips and tab.count(css("path.discounted")) == 1
  tab.click("Restore")
  expect ink(tab, "arcs", 86.0, 15.2).a > 100 and tab.texts(css("#agreeing")) == ["1 ping"]
}

test "a new ping drops the echo that was picked, so the wrong one can't be discounted" {
  tab = open_game()
  ping_from(tab, [50])
  tab.click("Earlier echo")
  expect tab.is_enabled("Discount")
  ping_from(tab, [2])
  expect tab.is_disabled("Discount")
}

test "one voice's arcs can be hidden" {
  tab = open_game()
  ping_from(tab, [50])
  tab.click("Show stone arcs")
  expect ink(tab, "arcs", 50.0, 24.2).a == 0 and ink(tab, "arcs", 86.0, 15.2).a > 100
  tab.click("Show stone arcs")
  expect ink(tab, "arcs", 50.0, 24.2).a > 50
}

test "a double click discounts the blip under it" {
  tab = open_game()
  ping_from(tab, [86])
  tab.point_at(css("svg.voice-metal"), 1520.0, 80.0)
  tab.double_click(css("svg.voice-metal"))
  expect tab.count(css(`path.discounted[d^="M1520 "]`)) == 1
}

test "a double click on a ghost's flank doesn't discount the bell that stands in front of it" {
  // The bell's narrow blip is at 31.01 m, and the ghost's wide one is at 31.08 m.
  tab = resume_game(`{"lake": 8, "pings": [65]}`)
  tab.point_at(css("svg.voice-metal"), 3055.0, 90.0)
  tab.double_click(css("svg.voice-metal"))
  expect tab.count(css(`path.discounted[d^="M3101 "]`)) == 0
  expect tab.count(css(`path.discounted[d^="M3108 "]`)) == 1
}

test "a blip stands over its delay on the axis, and a ghost's is lower and wider" {
  tab = open_game()
  ping_from(tab, [50])
  pick_ring(tab, 3280.0)
  ghost = tab.bounding_box(css("path.picked"))
  pick_ring(tab, 3171.0)
  bell = tab.bounding_box(css("path.picked"))
  expect ghost.width > 1.5 * bell.width and ghost.height < 0.7 * bell.height

  // The bell's echo takes 42.3 ms.
  forty = middle(tab.bounding_box(css(".axis span", text: "40 ms")))
  fifty = middle(tab.bounding_box(css(".axis span", text: "50 ms")))
  expect middle(bell).is_near(forty + 0.23 * (fifty - forty), 1.5)
}

fn middle(box: BoundingBox) -> F64 { box.x + box.width / 2.0 }

test "each echo is in its own voice's lane, with its own height and width" {
  tab = open_game()
  ping_from(tab, [50])
  heard = listen(Lake(1).scene, afloat(50)).map(echo => echo.blip)
  for (voice, name) in [(Material.metal, "Metal"), (:stone, "Stone"), (:mud, "Mud")] {
    blips = heard.filter(blip => blip.voice == voice)
    expect tab.texts(css("label.voice-{voice.name}")) == [name]
    expect blips.size > 0 and tab.count(css("svg.voice-{voice.name} path")) == blips.size
    for blip in blips {
      expect tab.count(css("svg.voice-{voice.name} path[d=\"{outline(blip)}\"]")) > 0
    }
  }
}

expect outline(Blip { range: 3000, voice: :mud, loudness: 40, blur: 22 })
  == "M3000 100 m-44 0 c22 0 22 -92 44 -92 s22 92 44 92"

const styles: [u8] = embed "../style.css"

test "a lane has the same color as its arcs" {
  voice = Material.all[each(0..3)]
  variables = open_game().attribute(css("main"), "style") else ""
  expect variables.contains("--{voice.name}: {voices.tint(voice)};")
  expect styles.contains(".voice-{voice.name} \{ color: rgb(var(--{voice.name})); }")
}
