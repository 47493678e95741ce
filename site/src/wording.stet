// How measurements are put into words.
import ./geometry { meter }

pub fn length(centimeters: Int) -> Text { "{(F64(centimeters) / F64(meter)).to_fixed(1)} m" }

expect length(3171) == "31.7 m"
