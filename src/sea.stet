// The sea over one reef: the tide, and the sets of waves. Nothing that the surfer does changes it.
import math { tau }
import random { Rng }
import ./curves { mix }
import ./reef { Reef }
import ./timing { tick_seconds, ticks_per_second }
import ./wave { Wave, strip_count }

const tide_range = 0.4
const tide_period_seconds = 480.0

const smallest_swell = 1.1
const largest_swell = 2.1

const ticks_between_waves = 10 * ticks_per_second
const ticks_between_sets = 19 * ticks_per_second

pub type Sea {
  pub readonly seabed: Reef,
  pub readonly ticks: Int = 0,
  // By their numbers, from the oldest, which is nearest the beach.
  pub readonly waves: Map<Int, Wave> = Map(),
  // For each strip, the y at which a wave last broke. It's left on the water as a line of foam.
  pub readonly break_line: List<F64?>,
  tide_phase: F64,
  rng: Rng,
  // The swells of this set's waves that haven't appeared yet.
  rest_of_set: List<F64> = [],
  next_wave_tick: Int = 0,
  waves_sent: Int = 0,
}
  // A new wave never takes the place of an earlier one.
  claim every number, _ in @waves { number < @waves_sent }

pub fn Sea.new(seed: Int) -> Sea {
  var rng = random.stream(seed, 1)
  tide_phase = rng.float() * tau
  Sea { seabed: Reef.generate(seed), break_line: List.filled(strip_count, none), tide_phase, rng }
}

pub fn Sea.seconds(self) -> F64 { F64(@ticks) * tick_seconds }

// Meters above mid tide.
pub fn Sea.tide(self) -> F64 { tide_range * @tide_angle().sin() }

pub fn Sea.is_tide_rising(self) -> Bool { @tide_angle().cos() > 0.0 }

fn Sea.tide_angle(self) -> F64 { @tide_phase + tau * @seconds() / tide_period_seconds }

pub fn Sea.depth(self, x: F64, y: F64) -> F64 { @seabed.depth(x, y) + @tide() }

// The number of the next wave to reach this place. Its crest hasn't passed yet.
pub fn Sea.next_wave_at(self, x: F64, y: F64) -> Int? {
  for number, each in @waves {
    if each.crest_at(x).y <= y { return number }
  }

  none
}

pub fn Sea.wave(self, number: Int) -> read Wave {
  @waves.get(number) else panic("a wave stays until all of it is up the beach")
}

pub fn Sea.advance(edit self) {
  claim @ticks == old @ticks + 1 and identical(@seabed, old @seabed)

  // Every wave, old or new, breaks over this seabed and on the tide that the player is now shown.
  claim every number, each in @waves {
    each.follows((old @waves).get(number) else Wave.new(each.swell), @seabed, @tide())
  }

  if @ticks >= @next_wave_tick { @send_wave() }

  @ticks += 1
  tide = @tide()
  advance_all(edit @waves, @seabed, tide)
  for _, each in @waves {
    for strip, crest in each.strips {
      if crest.broken_for == some(0.0) { @break_line[strip] = crest.y }
    }
  }

  @waves.retain((_, each) => not each.is_spent())
}

fn advance_all(edit waves: Map<Int, Wave>, seabed: Reef, tide: F64) {
  claim every number, each in waves {
    (old waves).get(number) is some(before)
      and each.follows(before, seabed, tide)
      and identical(each.swell, before.swell)
  }

  for _, edit each in waves { each.advance(seabed, tide) }
}

fn Sea.send_wave(edit self) {
  if @rest_of_set.is_empty() { @rest_of_set = generate_set(edit @rng) }

  swell = @rest_of_set.pop() else panic("a set has waves")
  @waves[@waves_sent] = Wave.new(swell)
  @waves_sent += 1
  pause = if @rest_of_set.is_empty() { ticks_between_sets } else { ticks_between_waves }
  @next_wave_tick = @ticks + pause
}

// Three or four waves, spread from small to large and in any order, so that there's one to pick.
fn generate_set(edit rng: Rng) -> List<F64> {
  count = 3 + rng.below(2)
  var swells = List.filled_by(count, rank => {
    mix(smallest_swell, largest_swell, (F64(rank) + rng.float()) / F64(count))
  })

  rng.shuffle(edit swells)
  swells
}

// Claims can't make a call that edits, so they call this, which returns the edited copy.
pub fn Sea.after_advance(take self) -> Sea {
  @advance()
  self
}
