// The words and symbols on the chart. They're markup, so that they stay legible when it's small.
import icons { Icon }
import ./game
import ./paint { chart_height, in_meters, sky_height }
import ./verdicts

pub view Tale() {
  <p class="tale">
    "When they flooded the valley, the church bell was left behind. " "On still nights, it answers."
  </p>
}

pub view Rulers() {
  for x in 10..100 by 10 {
    <span class="across" style.left="{x}%">"{x}"</span>
  }
  for depth in 10..=40 by 10 {
    <span class="down" style.top="{percent_down(F64(depth))}%">"{depth} m"</span>
  }
}

pub view Marks() {
  for i, mark in game.hunt.marks key i {
    verdict = verdicts.on_mark(game.hunt, mark)
    <span
      class="mark"
      class.right={verdict == :right}
      class.wrong={verdict == :wrong}
      style.left="{mark.position}%"
      style.top="{percent_down(in_meters(mark.depth))}%"
    >
      match verdict {
        none => <Icon name={icons.diamond}/>
        some(:right) => <Icon name={icons.circle_check}/>
        some(:wrong) => <Icon name={icons.circle_x}/>
      }
    </span>
  }
}

fn percent_down(depth: F64) -> F64 { (depth + sky_height) * 100.0 / chart_height }
