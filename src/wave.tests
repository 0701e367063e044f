// A plain slope, which loses a meter of depth in every twenty.
fn ramp_reef() -> Reef {
  reef.shaped_reef((_, y) => min(10.0 - y / 20.0, reef.open_sea_depth))
}

// Rolls a wave in until it breaks at `x`.
pub fn broken_at(x: F64, swell: F64, seabed: Reef, tide: F64 = 0.0) -> Wave {
  var wave = Wave.new(swell)
  while not wave.crest_at(x).is_broken() { wave.advance(seabed, tide) }
  wave
}

fn break_y(swell: F64, tide: F64) -> F64 { broken_at(9.0, swell, ramp_reef(), tide).strips[9].y }

test "a wave slows, grows and steepens all the way up a slope" {
  seabed = ramp_reef()
  var wave = Wave.new(1.5), last_step = F64.infinity()
  while wave.strips[9].y < 72.0 { wave.advance(seabed, 0.0) }
  while not wave.strips[9].is_broken() {
    before = wave.strips[9]
    wave.advance(seabed, 0.0)
    after = wave.strips[9]
    expect 0.0 < after.y - before.y < last_step
    expect after.height > before.height and after.steepness() > before.steepness()
    last_step = after.y - before.y
  }
}

test "a bigger wave breaks further out" { expect break_y(2.0, 0.0) < break_y(1.2, 0.0) - 15.0 }

test "half a meter of tide moves the break to where the seabed is half a meter higher" {
  expect (break_y(1.5, 0.5) - break_y(1.5, 0.0)).is_near(10.0, 0.3)
  expect (break_y(1.5, -0.5) - break_y(1.5, 0.0)).is_near(-10.0, 0.3)
}

test "a wave breaks at the depth that the player is told" {
  wave = broken_at(9.0, each(1.1, 1.6, 2.1), ramp_reef(), each(-0.4, 0.4))
  expect wave.strips[9].depth.is_near(wave.breaking_depth(), 0.02)
}

test "a wave crosses deep water unbroken" {
  seabed = reef.shaped_reef((_, _) => 5.0)
  var wave = Wave.new(2.1)
  while not wave.is_spent() { wave.advance(seabed, -0.4) }
  expect wave.strips.all(crest => not crest.is_broken()) and wave.gap_to_edge(150) is none
}

test "on a reef, a wave breaks at the peak and peels both ways" {
  seabed = Reef.generate(each(0..4))
  (peak_x, _) = seabed.peak
  var wave = broken_at(peak_x, 1.6, seabed)
  expect wave.strips.count(crest => crest.is_broken()) < 6

  for _ in 0..150 { wave.advance(seabed, 0.0) }
  for side in [-1.0, 1.0] {
    expect wave.crest_at(peak_x + side * 15.0).is_white_water()
    expect not wave.crest_at(peak_x + side * 70.0).is_broken()
  }
}

test "the gap to the edge is counted from either side of it" {
  wave =
    broken_at(105.0, 1.5, reef.shaped_reef((x, _) => if 100.0 <= x <= 110.0 { 0.0 } else { 9.0 }))
  expect [90, 99, 100, 103, 111, 300].map(strip => wave.gap_to_edge(strip) else -1)
    == [9, 0, 0, 3, 0, 189]
}
