// How measurements are put into words.
import ./echoes { Blip, distance_per_millisecond }
import ./geometry { meter }
import ./marks { Mark }
import ./routes { Route }
import ./voices

pub fn length(centimeters: Int) -> Text { "{(F64(centimeters) / F64(meter)).to_fixed(1)} m" }

expect length(3171) == "31.7 m"

pub fn whereabouts(mark: Mark) -> Text { "{mark.position} m along, {length(mark.depth)} down" }

pub fn blip(heard: Blip) -> Text {
  delay = F64(2 * heard.range) / F64(distance_per_millisecond)
  "{voices.title(heard.voice)}, after {delay.to_fixed(1)} ms, so {length(heard.range)} away."
}

pub fn route(taken: Route) -> Text {
  match taken {
    :once(_) => "It came straight back."
    :twice(first, second) =>
      "It bounced twice, off {first.material.name} and {second.material.name}."
  }
}
