// What the page tells the player at each stage of a search.
import ./geometry { meter }
import ./hook { Cast }
import ./lake
import ./search { Search }
import ./verdicts
import ./wording

pub data Advice { title: Text, detail: Text }

pub fn on_search(hunt: Search) -> Advice {
  match hunt.outcome() {
    :raised => Advice {
      title: "The bell is raised",
      detail: "You found it {resting_place(hunt)}, with {hunt.log.size.with_noun("ping")} and {hunt.casts.size.with_noun("hook")}.",
    }
    :lost => Advice {
      title: "The lake keeps its bell",
      detail: "That was your last hook. The bell lies {resting_place(hunt)}.",
    }
    :searching => if hunt.casts.last() is some(cast) {
      on_miss(cast)
    } else {
      on_pings(hunt.log.size, hunt.pings_left())
    }
  }
}

pub fn on_discounts(hunt: Search) -> Text {
  ghosts = hunt.discounted.count(id => hunt.echo(id) is some(echo) and echo.bounced_twice())
  "You discounted {hunt.discounted.size.with_noun("echo", "echoes")}, of which {ghosts} had bounced twice."
}

pub fn on_marks(hunt: Search) -> List<Text> {
  score = verdicts.score(hunt) else return []
  vanes = lake.vane_count(hunt.lake.number).with_noun("weathervane")
  var said: List<Text> = ["You marked {score.vanes_marked} of {vanes}."]
  if score.bell_echoes_set_aside > 0 {
    said.push("Your marks set aside {score.bell_echoes_set_aside} of the bell's echoes.")
  }

  said
}

fn resting_place(hunt: Search) -> Text {
  "{hunt.lake.crown.x / meter} m along and {wording.length(hunt.lake.crown.y)} down"
}

fn on_miss(cast: Cast) -> Advice {
  (title, lesson) = match cast.struck {
    :mud => ("Only mud", "It has to come within a meter of the bell.")
    :stone => ("A scrape of stone", "The bell lies in the open, on the mud.")
    :metal => (
      "A weathervane",
      "Vanes ring too, but they stand on roofs. Put the sight there, and press Mark vane.",
    )
  }

  var detail = "Your hook at {cast.position} m stopped {wording.length(cast.depth)} down. {lesson}"
  if cast.echo_range is some(range) {
    detail.add(" The bell echoes the knock from {wording.length(range)} away.")
  }

  Advice { title, detail }
}

fn on_pings(sent: Int, left: Int) -> Advice {
  (title, detail) = match sent {
    0 => (
      "Send a ping",
      "Click or drag on the lake to row. Then press Ping, and listen to what comes back.",
    )
    1 => (
      "Each echo is an arc",
      "A delay says how far, but not which way. Row 10 or 20 m on, and ping again.",
    )
    2 => (
      "Two arcs may cross by chance",
      "Three seldom do. Ping from a third place, and roofs and slopes will start to show.",
    )
    _ if left == 0 => (
      "That was your last ping",
      "Where gold arcs meet just over a blue roof, press Mark vane to set them aside. Then lower the hook where gold still meets, clear of the roofs.",
    )
    else => (
      "Follow the gold",
      "Click where three gold arcs meet. Just over a blue roof, that's a weathervane, so press Mark vane to set its arcs aside. The bell lies clear of the roofs.",
    )
  }

  Advice { title, detail }
}
