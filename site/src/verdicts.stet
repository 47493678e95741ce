// How the marks did. These look at the valley, so they have no answer until the search is over.
import ./lake { is_straight_from }
import ./marks { Mark }
import ./search { Search }
import ./survey

// A mark is right if it's within this many centimeters of a weathervane's top.
const close_enough = 150

pub table Verdict | title: Str {
  right           | "Right"
  wrong           | "Wrong"
}

pub data Score { vanes_marked: Int, bell_echoes_set_aside: Int }

pub fn on_mark(hunt: Search, mark: Mark) -> Verdict? {
  claim (result is none) == (hunt.outcome() == :searching)
  claim if result is some(verdict) {
    (verdict == :right)
      == any top in hunt.lake.vane_tops() { mark.squared_distance(top) <= 150 * 150 }
  }

  if hunt.outcome() == :searching { return none }
  if hunt.lake.vane_tops().any(top => mark.is_within(close_enough, top)) { :right } else { :wrong }
}

pub fn score(hunt: Search) -> Score? {
  claim (result is none) == (hunt.outcome() == :searching or hunt.marks.is_empty())

  if hunt.outcome() == :searching or hunt.marks.is_empty() { return none }
  set_aside = survey.arcs(hunt.log, hunt.discounted, hunt.marks).filter(arc => arc.is_set_aside)
  Score {
    vanes_marked: hunt.lake.vane_tops()
      .count(top => hunt.marks.any(mark => mark.is_within(close_enough, top))),
    bell_echoes_set_aside: set_aside.count(
      arc => hunt.echo(arc.id) is some(echo) and is_straight_from(echo, hunt.lake.crown)
    ),
  }
}
