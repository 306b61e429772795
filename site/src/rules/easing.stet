// Small helpers for moving smoothly from one number to another.

pub fn between(from: F64, to: F64, fraction: F64) -> F64 { from + (to - from) * fraction }

// Rises gently from 0 to 1 as x goes from `from` to `to`.
pub fn ramp(x: F64, from: F64, to: F64) -> F64 {
  t = ((x - from) / (to - from)).clamp(0.0, 1.0)
  t * t * (3.0 - 2.0 * t)
}

// Closes on `goal` at the same pace whatever the frame rate.
pub fn approach(now: F64, goal: F64, rate: F64, seconds: F64) -> F64 {
  between(goal, now, (-rate * seconds).exp())
}

// A number from 0 to 1 that looks random, but is always the same for the same two keys.
pub fn scatter(a: F64, b: F64) -> F64 {
  spread = (a * 12.9898 + b * 78.233).sin() * 43758.5453
  spread - spread.floor()
}
