// What a ping hears.
import ./geometry { FinePoint, distance, meter }
import ./reflection { is_lawful }
import ./routes { Route }
import ./scene { Material, Scene, Spot }

// The recorder stops listening once sound has had time to go this far and come back.
pub const longest_range = 60 * meter

// Sound goes 1,500 meters a second through water.
pub const distance_per_millisecond = 150

const quietest_double_bounce = 24

// Without this, a second bounce off metal would cost nothing.
const loudest_double_bounce = 65

// A blip's blur at no distance, in centimeters of range. Distance adds at most 24 within earshot,
// so the nearest double bounce is still wider than the furthest single one.
const single_bounce_blur = 10
const double_bounce_blur = 36

pub type Loudness = Int where 0 <= it <= 100

// All that the player is told about an echo. It has no direction.
pub data Blip {
  // This is half of the whole journey, which is all that a delay can tell.
  range: Int,
  // The hardest thing that the sound touched.
  voice: Material,
  loudness: Loudness,
  // How far the blip spreads to each side on the trace, in centimeters of range.
  blur: Int,
}

// The height of a single bounce that hasn't faded at all. It's more than a lane's, since every echo
// fades on its way: one from 13.5 m just fills its lane, and most come from further off.
const unfaded_height = 115

// How tall a blip is drawn, in percent of its lane on the trace. Each voice has its own scale, so
// that mud is as easy to read as metal.
pub fn Blip.height(self) -> Int { unfaded_height * @loudness / percent_returned(@voice) }

pub data Echo { route: Route, blip: Blip }

pub fn Echo.bounced_twice(self) -> Bool { @route is :twice(_, _) }

// An echo is real if it bounces lawfully off things that are there, has open water on every leg,
// and is as late as that journey makes it.
pub spec fn is_real(echo: Echo, scene: Scene, boat: FinePoint) -> Bool {
  match echo.route {
    :once(spot) => is_there(spot, scene)
      and is_lawful(scene, boat, spot, boat)
      and scene.is_open_water(boat, spot.point)
      and echo.blip.range == distance(boat, spot.point)
    :twice(first, second) => {
      (a, b) = (first.point, second.point)
      is_there(first, scene)
        and is_there(second, scene)
        and is_lawful(scene, boat, first, b)
        and is_lawful(scene, a, second, boat)
        and scene.is_open_water(boat, a)
        and scene.is_open_water(a, b)
        and scene.is_open_water(b, boat)
        and echo.blip.range == (distance(boat, a) + distance(a, b) + distance(b, boat)) / 2
    }
  }
}

spec fn is_there(spot: Spot, scene: Scene) -> Bool {
  any solid in scene.solids {
    solid.material == spot.material and solid.shape.has(spot.point)
  }
}

// A blip means what the player is told that it does. Its voice is the hardest thing that the sound
// touched, and it's low and wide just if the sound bounced twice.
pub spec fn is_honest(echo: Echo) -> Bool {
  blip = echo.blip
  match echo.route {
    :once(spot) => blip.voice == spot.material and 0 < blip.blur < 35 and blip.height() >= 69
    :twice(first, second) => {
      touched = [first.material, second.material]
      (blip.voice == :metal) == touched.has(:metal)
        and (blip.voice == :mud) == (touched == [:mud, :mud])
        and blip.blur > 35
        and blip.height() > 0
        // One from very near could be as tall as a single bounce from very far.
        and (blip.height() < 69 or blip.range <= 750)
    }
  }
}

// The echoes of one ping, earliest first.
pub fn listen(scene: Scene, boat: FinePoint) -> List<Echo> {
  claim every echo in result { is_real(echo, scene, boat) }
  claim every echo in result { is_honest(echo) }

  // Every corner within 60 m that has open water to the boat answers.
  claim every corner in scene.corners {
    if is_there(corner, scene)
        and distance(boat, corner.point) <= 6000
        and scene.is_open_water(boat, corner.point) {
      any echo in result { echo.route == :once(corner) }
    }
  }

  claim every i in 1..result.size { result[i - 1].blip.range <= result[i].blip.range }

  var heard = List<Echo>()
  proposed = routes.propose(scene, boat)
  for i, route in proposed {
    invariant every tried in proposed[..i] {
      if tried is :once(spot)
          and distance(boat, spot.point) <= 6000
          and is_possible(tried, scene, boat) {
        any echo in heard { echo.route == tried }
      }
    }

    echo = Echo { route, blip: blip_of(route, boat) }
    if echo.is_recorded() and is_possible(route, scene, boat) { heard.push(echo) }
  }

  heard.sort_by(echo => echo.blip.range)
  heard
}

fn is_possible(route: Route, scene: Scene, boat: FinePoint) -> Bool {
  match route {
    :once(spot) => scene.is_clear(boat, spot.point)
      and scene.has(spot)
      and reflection.allows(scene, boat, spot, boat)
    :twice(first, second) => scene.is_clear(boat, first.point)
      and scene.is_clear(first.point, second.point)
      and scene.is_clear(second.point, boat)
      and scene.has(first)
      and scene.has(second)
      and reflection.allows(scene, boat, first, second.point)
      and reflection.allows(scene, first.point, second, boat)
  }
}

fn Echo.is_recorded(self) -> Bool {
  @blip.range <= longest_range
    and (not @bounced_twice() or @blip.loudness >= quietest_double_bounce)
}

// Distance fades and smears a blip, and a second bounce does both much more.
fn blip_of(route: Route, boat: FinePoint) -> Blip {
  claim if result.range <= 6000 { is_honest(Echo { route, blip: result }) }

  match route {
    :once(spot) => faded(
      distance(boat, spot.point),
      spot.material,
      percent_returned(spot.material),
      single_bounce_blur,
    )
    :twice(first, second) => {
      (a, b) = (first.point, second.point)
      range = (distance(boat, a) + distance(a, b) + distance(b, boat)) / 2
      (one, other) = (percent_returned(first.material), percent_returned(second.material))
      voice = if one >= other { first.material } else { second.material }
      faded(range, voice, min(one * other / 100, loudest_double_bounce), double_bounce_blur)
    }
  }
}

fn faded(range: Int, voice: Material, loudness: Int, blur: Int) -> Blip {
  half_strength_range = 90 * meter
  Blip {
    range,
    voice,
    loudness: loudness * half_strength_range / (half_strength_range + range),
    blur: blur + range / 250,
  }
}

pub table percent_returned(material: Material) -> Int {
  :mud   => 50
  :stone => 65
  :metal => 100
}
