// Steps that the page tests share.
import json
import test_tabs { BrowserTab, TestColor, css, open_blank_tab, wait }
import ./samples { seven_pings }

// In pixels.
pub data Screen { width: Int, height: Int }

// With nothing saved, the game opens on lake 1. There the bell's crown is 56 m along and 31.14 m
// down, and the tip of the only weathervane is 86 m along and 15.2 m down.
pub fn open_game(save: Str? = none, touch_screen: Screen? = none) -> BrowserTab {
  tab = open_blank_tab()
  if touch_screen is some(screen) {
    tab.add_touch_screen()
    tab.resize(screen.width, screen.height)
  }

  if save is not none { tab.store(:local, "voyage", save) }
  tab.visit("/")
  tab.set_frame_rate(4)
  tab
}

// Opens the game on a voyage that was saved earlier.
pub fn resume_game(save: Str) -> BrowserTab { open_game(save: save) }

// In lake 40 the weathervanes' tops are at (26, 18.7), (39, 23.9), (70, 15.3) and (89, 21.0), and
// the bell's is at (62, 31.9). These pings leave 50 gold arcs.
pub fn open_lake_40() -> BrowserTab {
  resume_game("\{\"lake\": 40, \"pings\": {json.encode(seven_pings)}}")
}

pub const vanes_of_lake_40: List<(Int, Int)> = [(70, 1550), (26, 1890), (89, 2120), (39, 2410)]

// Moves the sight to a place that's given in meters along and centimeters down.
pub fn aim(tab: BrowserTab, place: (Int, Int)) {
  tab.type("Boat", "{place.0}")
  tab.type("Sight", "{place.1}")
}

pub fn mark_at(tab: BrowserTab, places: [(Int, Int)]) {
  for place in places {
    aim(tab, place)
    tab.click("Mark vane")
  }
}

// The chart shows 100 m across, and 9 m of sky over 43 m of water.
fn pixel(tab: BrowserTab, x: F64, depth: F64) -> (F64, F64) {
  box = tab.bounding_box(css(".chart"))
  (x / 100.0 * box.width, (depth + 9.0) / 52.0 * box.height)
}

pub fn point_to(tab: BrowserTab, x: F64, depth: F64) {
  (left, top) = pixel(tab, x, depth)
  tab.point_at(css(".chart"), left, top)
}

pub fn click_at(tab: BrowserTab, x: F64, depth: F64) {
  point_to(tab, x, depth)
  tab.pointer_down()
  tab.pointer_up()
}

// The color of one of the chart's layers, at a place that's given in meters.
pub fn ink(tab: BrowserTab, layer: Str, x: F64, depth: F64) -> TestColor {
  (left, top) = pixel(tab, x, depth)
  tab.color_at(css("canvas#{layer}"), left, top)
}

pub const circle = css(".misses circle")

// Each circle's center and radius, in meters.
pub fn circles(tab: BrowserTab) -> List<Text> {
  List.filled_by(tab.count(circle), i => {
    one = css(".misses circle:nth-of-type({i + 1})")
    values = ["cx", "cy", "r"].filter_map(name => tab.attribute(one, name))
    "({values[0]}, {values[1]}) {values[2]}"
  })
}

pub fn ping_from(tab: BrowserTab, positions: [Int]) {
  for position in positions {
    tab.type("Boat", "{position}")
    tab.click("Ping")
  }

  wait(2s)
}

pub fn hook_from(tab: BrowserTab, position: Int) {
  tab.type("Boat", "{position}")
  tab.click("Lower hook")
  wait(2500ms)
}

pub fn advice(tab: BrowserTab) -> List<Text> { tab.texts(css("#advice > *")) }

// The cells of the log that are under a heading.
pub fn log_column(tab: BrowserTab, heading: Str) -> List<Text> { column(tab, ".logbook", heading) }

// The same, for the list of marks.
pub fn marks_column(tab: BrowserTab, heading: Str) -> List<Text> {
  column(tab, ".mark-list", heading)
}

fn column(tab: BrowserTab, panel: Str, heading: Str) -> List<Text> {
  index = tab.texts(css("{panel} th")).find(heading) else panic("no column is headed {heading}")
  tab.texts(css("{panel} td:nth-child({index + 1})"))
}

// Clicks on the trace's line for metal, at a range in centimeters.
pub fn pick_ring(tab: BrowserTab, range: F64) {
  tab.point_at(css("svg.voice-metal"), range, 80.0)
  tab.pointer_down()
  tab.pointer_up()
}
