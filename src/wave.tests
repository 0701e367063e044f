// A plain slope, which loses a meter of depth in every twenty.
fn ramp_reef() -> Reef {
  reef.shaped_reef((_, y) => min(10.0 - y / 20.0, reef.open_sea_depth))
}

fn break_y(swell: F64, tide: F64) -> F64 { broken_at(9.0, swell, ramp_reef(), tide).strips[9].y }

test "a wave slows, grows and steepens all the way up a slope" {
  seabed = ramp_reef()
  var wave = Wave.new(1.5), last_step = F64.infinity()
  while wave.strips[9].y < 72.0 { wave.advance(seabed, 0.0) }
  while not wave.strips[9].is_broken() {
    before = wave.strips[9]
    wave.advance(seabed, 0.0)
    after = wave.strips[9]
    expect 0.0 < after.y - before.y < last_step
    expect after.height > before.height and after.steepness() > before.steepness()
    last_step = after.y - before.y
  }
}

test "on any reef, a wave slows and steepens just where the water gets shallower" (seed: Int) {
  seabed = Reef.generate(seed)
  var wave = Wave.new(1.6), shoaling_ticks = 0
  while not wave.strips[170].is_broken() {
    before = copy wave.strips[170]
    wave.advance(seabed, 0.2)
    after = copy wave.strips[170]
    if (after.depth - before.depth).abs() < 1e-6 or before.y == start_y { continue }

    var next = copy wave
    next.advance(seabed, 0.2)
    is_shoaling = after.depth < before.depth
    expect (next.strips[170].y - after.y < after.y - before.y) == is_shoaling
    expect (after.steepness() > before.steepness()) == is_shoaling
    if is_shoaling { shoaling_ticks += 1 }
  }

  expect shoaling_ticks > 100
}

test "a wave is as tall as its swell in the open sea, and twice that in a sixteenth of the depth" {
  expect height_in(1.5, 6.5) == 1.5 and height_in(1.5, 6.5 / 16.0) == 3.0
}

test "a broken wave stays broken in deep water, turns white in 0.8 s, and dies away" {
  seabed = reef.shaped_reef((_, y) => if 10.0 <= y <= 20.0 { 2.0 } else { 6.0 })
  var wave = broken_at(9.0, 1.6, seabed)
  for tick in 1..500 {
    height = wave.strips[9].height
    wave.advance(seabed, 0.0)
    expect wave.strips[9].is_broken() and wave.strips[9].height < height
    expect wave.strips[9].is_white_water() == (tick >= 20)
  }

  expect wave.strips[9].depth == 6.0 and wave.strips[9].height < 0.1
}

test "a bigger wave breaks further out" { expect break_y(2.0, 0.0) < break_y(1.2, 0.0) - 15.0 }

test "half a meter of tide moves the break to where the seabed is half a meter higher" {
  expect (break_y(1.5, 0.5) - break_y(1.5, 0.0)).is_near(10.0, 0.3)
  expect (break_y(1.5, -0.5) - break_y(1.5, 0.0)).is_near(-10.0, 0.3)
}

test "a wave breaks at the depth that the player is told" {
  wave = broken_at(9.0, each(1.1, 1.6, 2.1), ramp_reef(), each(-0.4, 0.4))
  expect wave.strips[9].depth.is_near(wave.breaking_depth(), 0.02)
}

test "a wave crosses deep water unbroken" {
  seabed = reef.shaped_reef((_, _) => 5.0)
  var wave = Wave.new(2.1)
  while not wave.is_spent() { wave.advance(seabed, -0.4) }
  expect wave.strips.all(crest => not crest.is_broken()) and wave.gap_to_edge(150) is none
}

test "on a reef, a wave breaks at the peak and peels both ways" {
  seabed = Reef.generate(each(0..4))
  (peak_x, _) = seabed.peak
  var wave = broken_at(peak_x, 1.6, seabed)
  expect wave.strips.count(crest => crest.is_broken()) < 6

  for _ in 0..150 { wave.advance(seabed, 0.0) }
  for side in [-1.0, 1.0] {
    expect wave.crest_at(peak_x + side * 15.0).is_white_water()
    expect not wave.crest_at(peak_x + side * 70.0).is_broken()
  }
}

test "the gap to the edge is counted from either side of it" {
  wave =
    broken_at(105.0, 1.5, reef.shaped_reef((x, _) => if 100.0 <= x <= 110.0 { 0.0 } else { 9.0 }))
  expect [90, 99, 100, 103, 111, 300].map(strip => wave.gap_to_edge(strip) else -1)
    == [9, 0, 0, 3, 0, 189]
}

test "between two strips that are alike, a crest is blended, and is as old as the nearer one" {
  (older, newer) = each((none, none), (some(0.5), some(0.2)))
  var wave = Wave.new(1.5)
  wave.strips[7] = Crest { y: 10.0, depth: 2.0, height: 1.0, broken_for: older }
  wave.strips[8] = Crest { y: 14.0, depth: 3.0, height: 2.0, broken_for: newer }
  expect wave.crest_at(7.25) == Crest { y: 11.0, depth: 2.25, height: 1.25, broken_for: older }
  expect wave.crest_at(7.75) == Crest { y: 13.0, depth: 2.75, height: 1.75, broken_for: newer }
}

test "across an edge, a crest runs on smoothly, and is otherwise the nearer strip" {
  var wave = Wave.new(1.5)
  wave.strips[7] = Crest { y: 10.0, depth: 2.0, height: 1.0, broken_for: 0.5 }
  wave.strips[8] = Crest { y: 14.0, depth: 3.0, height: 2.0 }
  expect wave.crest_at(7.25) == Crest { y: 11.0, depth: 2.0, height: 1.0, broken_for: 0.5 }
  expect wave.crest_at(7.75) == Crest { y: 13.0, depth: 3.0, height: 2.0 }
}

type Decimeters = u8 where 1 <= it <= 70
type Percent = u8 where it <= 100

data Strip { depth: Decimeters, height: Decimeters, is_broken: Bool }

fn Strip.crest(self) -> Crest {
  broken_for = if @is_broken { some(1.0) } else { none }
  Crest { y: 0.0, depth: F64(@depth) / 10.0, height: F64(@height) / 10.0, broken_for }
}

// Catching, pace, the kind of a turn and the advice all read the face's steepness from `crest_at`.
test "an open face is never flatter or steeper than the unbroken strips beside it" (
  left: Strip,
  right: Strip,
  across: Percent,
) {
  var wave = Wave.new(1.5)
  (wave.strips[7], wave.strips[8]) = (left.crest(), right.crest())
  face = wave.crest_at(7.0 + F64(across) / 100.0)
  if face.is_broken() { return }

  beside = [left, right].filter(strip => not strip.is_broken).map(open => open.crest().steepness())
  expect beside.any(steepness => steepness <= face.steepness() + 1e-9)
  expect beside.any(steepness => steepness >= face.steepness() - 1e-9)
}
