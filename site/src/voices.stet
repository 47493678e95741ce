// How each kind of echo is shown.
import ./scene { Material }

// A color as "red green blue".
pub table tint(voice: Material) -> Str {
  :mud   => "80 215 165"
  :stone => "150 180 255"
  :metal => "255 205 95"
}

pub table title(voice: Material) -> Str {
  :mud   => "Mud"
  :stone => "Stone"
  :metal => "Metal"
}
