// One wave, as a row of strips that are each a meter wide. Every strip rolls towards the beach by
// itself and feels only the water beneath it, so the seabed alone bends the crest and breaks it.
import ./curves { between_samples, mix }
import ./reef { Reef }
import ./timing { tick_seconds }

pub const strip_count = 301

// A wave breaks once its height reaches this share of the depth, as real ones do. The claims spell
// the number out, so that a slip here fails a proof.
const breaking_ratio = 0.78

// How many seconds the lip is in the air, before it lands as white water.
pub const lip_fall_time = 0.8

// How far the face reaches in front of the crest, in meters.
pub const face_length = 8.0

// Waves appear this far out, beyond what the surfer can make out.
pub const start_y = -60.0

// The share of its height that white water loses in a second.
const foam_decay = 0.16

// The crest at one place along a wave.
pub data Crest {
  y: F64,
  // The water beneath the crest, with the tide.
  depth: F64,
  height: F64,
  // The seconds since it broke.
  broken_for: F64? = none,
}

pub type Wave {
  // Its height in the open sea.
  pub readonly swell: F64,
  // The strip at index i is at x = i.
  pub readonly strips: List<Crest>,
} where strips.size == strip_count

pub fn speed_in(depth: F64) -> F64 { 2.7 * max(depth, 0.3).sqrt() }

// As a wave slows it bunches up, and grows with the fourth root of the loss in depth (Green's law).
fn height_in(swell: F64, depth: F64) -> F64 {
  swell * (reef.open_sea_depth / max(depth, 0.1)).sqrt().sqrt()
}

// Wherever a wave can stand, a centimeter less water makes it slower, taller and steeper.
pub proof fn shallower_is_slower_and_steeper(swell: F64, deep: F64, shallow: F64) {
  require 0.5 <= swell <= 3.0, 0.3 <= shallow, shallow + 0.01 <= deep <= 10.0

  claim 0.0 < speed_in(shallow) < speed_in(deep)
  claim height_in(swell, shallow) > height_in(swell, deep)
  claim Crest { y: 0.0, depth: shallow, height: height_in(swell, shallow) }.steepness()
    > Crest { y: 0.0, depth: deep, height: height_in(swell, deep) }.steepness()
}

// The depth at which the wave gets this steep. It's the inverse of `height_in`, to tell the player.
pub fn Wave.depth_at_steepness(self, steepness: F64) -> F64 {
  (@swell * reef.open_sea_depth.pow(0.25) / (breaking_ratio * steepness)).pow(0.8)
}

pub fn Wave.breaking_depth(self) -> F64 { @depth_at_steepness(1.0) }

pub fn Crest.is_broken(self) -> Bool { @broken_for is not none }

pub fn Crest.is_white_water(self) -> Bool { @broken_for is some(age) and age >= lip_fall_time }

// How near it is to breaking: about 0.3 in the open sea, and 1 once it breaks.
pub fn Crest.steepness(self) -> F64 {
  if @is_broken() { 1.0 } else { @height / (breaking_ratio * @depth) }
}

// The crest at `x`, one tick later.
fn Crest.rolled(self, x: F64, swell: F64, seabed: Reef, tide: F64) -> Crest {
  claim identical(result.depth, seabed.depth(x, result.y) + tide)
  claim result.is_broken() == (@is_broken() or result.height >= 0.78 * result.depth)

  y = @y + speed_in(@depth) * tick_seconds
  depth = seabed.depth(x, y) + tide
  if @broken_for is some(age) {
    height = min(@height * (1.0 - foam_decay * tick_seconds), max(depth, 0.0))
    return Crest { y, depth, height, broken_for: age + tick_seconds }
  }

  height = height_in(swell, depth)
  Crest { y, depth, height, broken_for: if height >= breaking_ratio * depth { 0.0 } else { none } }
}

pub fn Wave.new(swell: F64) -> Wave {
  claim every crest in result.strips { not crest.is_broken() }

  crest = Crest { y: start_y, depth: reef.open_sea_depth, height: swell }
  Wave { swell, strips: List.filled(strip_count, crest) }
}

// Whether this wave is what `before` may become in one tick. A strip breaks just when it's too tall
// for the seabed and the tide at the place it has reached.
pub spec fn Wave.follows(self, before: Wave, seabed: Reef, tide: F64) -> Bool {
  every i in 0..strip_count {
    @strips[i].is_broken()
      == (before.strips[i].is_broken()
        or @strips[i].height >= 0.78 * (seabed.depth(F64(i), @strips[i].y) + tide))
  }
}

pub fn Wave.advance(edit self, seabed: Reef, tide: F64) {
  claim @follows(old self, seabed, tide)
  claim identical(@swell, old @swell)

  // The water beneath a strip is all that sets its speed and, until it breaks, its height.
  claim every i, crest in @strips {
    before = (old @strips)[i]
    identical(crest.y, before.y + speed_in(before.depth) * tick_seconds)
      and identical(crest.depth, seabed.depth(F64(i), crest.y) + tide)
      and (before.is_broken() or identical(crest.height, height_in(@swell, crest.depth)))
  }

  @strips = List.filled_by(strip_count, i => @strips[i].rolled(F64(i), @swell, seabed, tide))
}

// Whether all of it has run up the beach.
pub fn Wave.is_spent(self) -> Bool { @strips.all(crest => crest.y > reef.shore + 6.0) }

pub fn strip_at(x: F64) -> Size {
  claim if 0.0 <= x <= reef.width { (F64(result) - x).abs() <= 0.501 }

  x.round().to_int_clamped(0, strip_count - 1)
}

// The crest's shape is blended from two strips, and whether it's broken comes from the nearer.
// Across an edge only its y is blended, since dying foam would flatten the open face beside it.
pub fn Wave.crest_at(self, x: F64) -> Crest {
  claim identical(result.broken_for, @strips[strip_at(x)].broken_for)

  (before, share) = between_samples(x, 1.0, strip_count)
  (left, right) = (@strips[before], @strips[before + 1])
  nearer = @strips[strip_at(x)]
  y = mix(left.y, right.y, share)
  if left.is_broken() != right.is_broken() { return Crest { ..nearer, y } }
  Crest {
    y,
    depth: mix(left.depth, right.depth, share),
    height: mix(left.height, right.height, share),
    broken_for: nearer.broken_for,
  }
}

// Whether both strips are on the wave, and just one of them has broken.
pub spec fn Wave.are_unlike(self, one: Int, other: Int) -> Bool {
  0 <= one < strip_count
    and 0 <= other < strip_count
    and (@strips[one].broken_for is none) != (@strips[other].broken_for is none)
}

// A breaking edge is where a broken strip meets an unbroken one. Returns how many whole strips lie
// between this one and the nearest edge, or none if the wave has no edge.
pub fn Wave.gap_to_edge(self, strip: Size) -> Size? {
  require strip < strip_count

  claim (result is none) == every i in 0..strip_count { not @are_unlike(strip, i) }
  claim if result is some(gap) {
    @are_unlike(strip, strip - gap - 1) or @are_unlike(strip, strip + gap + 1)
  }

  claim if result is some(gap) {
    every i in strip - gap..=strip + gap { not @are_unlike(strip, i) }
  }

  for gap in 0..strip_count {
    if @is_across_edge(strip, strip - gap - 1) or @is_across_edge(strip, strip + gap + 1) {
      return gap
    }
  }

  none
}

fn Wave.is_across_edge(self, strip: Size, other: Int) -> Bool {
  require strip < strip_count

  @strips.get(other) is some(crest) and crest.is_broken() != @strips[strip].is_broken()
}
