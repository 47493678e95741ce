// How each kind of echo is shown.
import ./scene { Material }

// Colors as "red green blue", for the canvases and the styles alike.
pub const green = "80 215 165"
pub const blue = "150 180 255"
pub const gold = "255 205 95"

pub table tint(voice: Material) -> Str {
  :mud   => green
  :stone => blue
  :metal => gold
}

pub table title(voice: Material) -> Str {
  :mud   => "Mud"
  :stone => "Stone"
  :metal => "Metal"
}
