// The view from just behind her, looking upstream. Heights are in meters above the riverbed.
import ../color { Color }
import ../rules/easing { ramp }
import ../rules/point { Point }

pub const surface = 4.4
pub const farthest = 30.0
pub const nearest = 1.2
pub const behind_her = 4.6
const eye_height = 2.3

// `haze` is the color of the water, and `time` is in seconds.
pub data Camera { x: F64, z: F64, width: F64, height: F64, haze: Color, time: F64 }

pub fn Camera.horizon(self) -> F64 { 0.36 * @height }

// How many pixels a meter takes up at this place along the river.
pub fn Camera.scale(self, z: F64) -> F64 { min(0.95 * @height, 1.1 * @width) / max(z - @z, 0.2) }

pub fn Camera.see(self, x: F64, y: F64, z: F64) -> Point {
  scale = @scale(z)
  Point { x: @width / 2.0 + (x - @x) * scale, y: @horizon() + (eye_height - y) * scale }
}

// A color as it looks through this much water.
pub fn Camera.misted(self, tint: Color, z: F64) -> Color {
  clear = 1.0 - ((z - @z) / farthest).clamp(0.0, 1.0)
  @haze.toward(tint, clear * (0.35 + 0.65 * clear))
}

// Things in the water fade out as they come close, so that they never hide her.
pub fn Camera.presence(self, z: F64) -> F64 {
  ramp(z - @z, 1.5, 4.0) * ramp(z - @z, farthest, 0.3 * farthest)
}
