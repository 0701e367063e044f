// The seabed. Lengths are in meters. x runs along the shore, and y runs from the open sea, at 0,
// towards the beach.
//
// A reef is a wedge that points out to sea. A wave meets the point first and then peels along both
// arms. Where an arm lies nearly parallel to the wave, a long section falls at once, and where it
// cuts back towards the beach, the break dawdles.
import random { Rng }
import ./curves { between_samples, mix, ramp }

pub const width = 300.0
pub const shore = 290.0

// The surfer stays outside this line, clear of the waves that dump on the sand.
pub const inshore_limit = shore - 45.0
pub const open_sea_depth = 6.5

// Soundings are taken on a square grid, which reaches a little way up the beach.
pub const spacing = 2.0
pub const soundings_across = 151

// The ledge is the contour at this depth, near which most waves break.
const ledge_depth = 2.5
const flat_depth = 1.1
const lagoon_depth = 2.0
const reef_slope = 0.055
const beach_slope = 0.13

const peak_y = 85.0
const arm_length = 116.0

pub type Reef {
  // The tip of the ledge, where waves break first.
  pub readonly peak: (F64, F64),
  soundings: Frozen<List<F64>>,
}

// A stretch of an arm. `sweep` is how far it goes towards the beach for each meter along it.
data Section { length: F64, sweep: F64, has_head: Bool = false }

// A mound of coral, which trips a wave early.
data Head { x: F64, y: F64, radius: F64, height: F64 }

data Plan { peak_x: F64, left: List<Section>, right: List<Section>, heads: List<Head> = [] }

pub fn Reef.generate(seed: Int) -> Reef {
  var rng = random.new(seed)
  plan = Plan.generate(edit rng)
  ledge = List.filled_by(soundings_across, column => plan.ledge_y(F64(column) * spacing))
  soundings = List.filled_by(soundings_across * soundings_across, index => {
    column = index % soundings_across
    x = F64(column) * spacing
    y = F64(index / soundings_across) * spacing
    min(reef_depth(y - ledge[column]) - plan.coral_height(x, y), (shore - y) * beach_slope)
  })

  Reef { peak: (plan.peak_x, peak_y), soundings: Frozen.of(soundings) }
}

// The depth at mid tide, which is negative on the beach. Beyond the grid, the seabed carries on as
// it is at the grid's edge.
pub fn Reef.depth(self, x: F64, y: F64) -> F64 {
  (column, across) = between_samples(x, spacing, soundings_across)
  (row, down) = between_samples(y, spacing, soundings_across)
  above = row * soundings_across + column
  below = above + soundings_across
  mix(
    mix(@soundings[above], @soundings[above + 1], across),
    mix(@soundings[below], @soundings[below + 1], across),
    down,
  )
}

// The reef's cross-section: a slope up from the open sea, a shallow flat, and then a lagoon.
fn reef_depth(inside_ledge: F64) -> F64 {
  slope = (ledge_depth - inside_ledge * reef_slope).clamp(flat_depth, open_sea_depth)
  slope + (lagoon_depth - flat_depth) * ramp(45.0, 80.0, inside_ledge)
}

fn Plan.generate(edit rng: Rng) -> Plan {
  peak_x = width / 2.0 + mix(-10.0, 10.0, rng.float())
  left = generate_arm(edit rng)
  right = generate_arm(edit rng)
  var plan = Plan { peak_x, left, right }
  for offset in head_offsets(left).map(offset => -offset) + head_offsets(right) {
    x = peak_x + offset
    y = plan.ledge_y(x) + mix(-14.0, 6.0, rng.float())
    radius = mix(7.0, 10.0, rng.float())
    plan.heads.push(Head { x, y, radius, height: mix(0.2, 0.45, rng.float()) })
  }

  plan
}

// Heads grow in the middle of slow sections. On a fast one, a head would leave no way through.
fn head_offsets(arm: [Section]) -> List<F64> {
  var offsets = List<F64>(), start = 0.0
  for section in arm {
    if section.has_head { offsets.push(start + section.length / 2.0) }
    start += section.length
  }

  offsets
}

// An arm begins gently, so that there's time to get going. Then fast and slow sections take turns,
// and it ends either in a deep channel or in a straight wall that falls all at once.
fn generate_arm(edit rng: Rng) -> List<Section> {
  var sections: List<Section> = [
    Section { length: 5.0, sweep: 0.6 },
    Section { length: 22.0, sweep: 1.25 },
  ]
  var remaining = arm_length - sections.sum(section => section.length)
  var is_fast = rng.chance(0.5)
  while remaining > 0.0 {
    longest = if is_fast { 23.0 } else { 28.0 }
    length = min(mix(longest - 8.0, longest, rng.float()), remaining)
    sweep = if is_fast { mix(0.4, 0.65, rng.float()) } else { mix(1.35, 1.8, rng.float()) }
    sections.push(Section { length, sweep, has_head: not is_fast and length >= 20.0 })
    remaining -= length
    is_fast = not is_fast
  }

  sections.push(Section { length: width, sweep: if rng.chance(0.35) { 0.1 } else { 6.0 } })
  sections
}

fn Plan.ledge_y(self, x: F64) -> F64 {
  arm = if x < @peak_x { @left } else { @right }
  var y = peak_y, remaining = (x - @peak_x).abs()
  for section in arm {
    covered = min(remaining, section.length)
    y += covered * section.sweep
    remaining -= covered
  }

  y
}

fn Plan.coral_height(self, x: F64, y: F64) -> F64 {
  @heads.sum(head => {
    distance_squared = (x - head.x).powi(2) + (y - head.y).powi(2)
    head.height * max(1.0 - distance_squared / head.radius.powi(2), 0.0)
  })
}
