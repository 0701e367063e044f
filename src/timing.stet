// The game moves in equal ticks, so that it plays the same on any machine.

pub const ticks_per_second = 25
pub const tick_time = 1s / ticks_per_second
pub const tick_seconds = 1.0 / F64(ticks_per_second)

// A longer wait than this was a stall, and the sea isn't run on behind the player's back.
const longest_catch_up = 250ms

// Keeps the game at full speed on a terminal that's too slow to show every tick. A new one counts
// from its first beat, so it owes nothing for the time before that.
pub type Metronome { last_tick: Duration? = none }

pub fn Metronome.new() -> Metronome { Metronome {} }

pub fn Metronome.ticks_due(edit self, now: Duration) -> Int {
  since = if @last_tick is some(last) and now - last <= longest_catch_up {
    last
  } else {
    now - tick_time
  }

  due = (now - since + tick_time / 2).ms() / tick_time.ms()
  @last_tick = since + tick_time * due
  due
}

test "slow frames are made up for, and a long stall isn't" {
  var metronome = Metronome.new()
  due = [40ms, 79ms, 121ms, 180ms, 240ms, 360ms, 9s, 9040ms].map(now => metronome.ticks_due(now))
  expect due == [1, 1, 1, 2, 1, 3, 1, 1]
}
