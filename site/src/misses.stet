// What the hooks that missed leave over the canvases: the circles of the knocks that the bell
// echoed, and their crosses at the end. These are markup, so that they stay bold on a small chart.
import ./game
import ./hook { Cast }
import ./paint { chart_height, chart_width, in_meters, point_in_meters, sky_height }
import ./paint_hook { bell_clearance, cross_strokes, crown_to_middle }

// The circles all meet at the bell, so at the end they're thinner, and stop short of it.
pub view Misses() {
  <svg
    class="misses"
    class.revealed={game.is_over}
    viewBox="0 {-sky_height} {chart_width} {chart_height}"
  >
    <g>
      for cast in game.hunt.casts key cast.position {
        range = cast.echo_range else continue
        <circle cx={Int(cast.position)} cy={in_meters(cast.depth)} r={in_meters(range)}/>
      }
    </g>
    if game.is_over {
      <Clearing/>
      <Crosses/>
    }
  </svg>
}

// This masks the circles around the bell. Its hole is an ellipse, to escape their styles.
view Clearing() {
  (x, y) = point_in_meters(game.hunt.lake.crown)

  <mask
    id="clearing"
    maskUnits="userSpaceOnUse"
    x="0"
    y={-sky_height}
    width={chart_width}
    height={chart_height}
  >
    <rect y={-sky_height} width={chart_width} height={chart_height} fill="white"/>
    <ellipse cx={x} cy={y + crown_to_middle} rx={bell_clearance} ry={bell_clearance} fill="black"/>
  </mask>
}

// The crosses on the canvas fade with the arcs, so these take their place.
view Crosses() {
  for cast in game.hunt.casts key cast.position {
    if cast.has_bell { continue }
    <path class="cross voice-{cast.struck.name}" d={cross_path(cast)}/>
  }
}

fn cross_path(cast: Cast) -> Text {
  var path = "M{cast.position} {in_meters(cast.depth)}", at = (0.0, 0.0)
  for (from, to) in cross_strokes {
    path.add(" m{from.0 - at.0} {from.1 - at.1} l{to.0 - from.0} {to.1 - from.1}")
    at = to
  }

  path
}
