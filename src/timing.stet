// The game moves in equal ticks, so that it plays the same on any machine.

pub const ticks_per_second = 25
pub const tick_seconds = 1.0 / F64(ticks_per_second)
