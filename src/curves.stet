// Blending between numbers, for the seabed, the physics and the pictures.

pub fn mix(from: F64, to: F64, share: F64) -> F64 { from + (to - from) * share }

// How far `value` has come on the way from `from` to `to`: 0 before the one, and 1 past the other.
pub fn ramp(from: F64, to: F64, value: F64) -> F64 {
  ((value - from) / (to - from)).clamp(0.0, 1.0)
}

// A `ramp` with rounded corners.
pub fn smooth_ramp(from: F64, to: F64, value: F64) -> F64 {
  share = ramp(from, to, value)
  share * share * (3.0 - 2.0 * share)
}

// Places `position` among `count` samples that are `spacing` apart. Returns the sample before it,
// and how far it is towards the next. A position beyond either end counts as that end.
pub fn between_samples(position: F64, spacing: F64, count: Size) -> (Int, F64) {
  require count >= 2

  steps = position / spacing
  before = steps.to_int_clamped(0, count - 2)
  (before, (steps - F64(before)).clamp(0.0, 1.0))
}

expect mix(2.0, 4.0, 0.25) == 2.5
expect ramp(4.0, 2.0, 2.5) == 0.75 and ramp(2.0, 4.0, 9.0) == 1.0
expect smooth_ramp(2.0, 4.0, 3.0) == 0.5 and smooth_ramp(2.0, 4.0, 0.0) == 0.0
expect between_samples(5.0, 2.0, 4) == (2, 0.5) and between_samples(99.0, 2.0, 4) == (2, 1.0)
