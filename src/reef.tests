// A seabed of any shape, for the tests of what happens over it.
pub fn shaped_reef(depth_at: fn(F64, F64) -> F64) -> Reef {
  soundings = List.filled_by(soundings_across * soundings_across, index => {
    depth_at(F64(index % soundings_across) * spacing, F64(index / soundings_across) * spacing)
  })

  Reef { peak: (width / 2.0, peak_y), soundings: Frozen.of(soundings) }
}

// How far in from the open sea the water first gets as shallow as the ledge.
fn first_shallows(reef: Reef, x: F64) -> F64 {
  var y = 0.0
  while reef.depth(x, y) > ledge_depth { y += 1.0 }
  y
}

test "a seed always makes the same reef, and another seed makes another" {
  expect Reef.generate(7) == Reef.generate(7)
  expect Reef.generate(7) != Reef.generate(8)
}

test "depths between soundings are blended, and carry on beyond the grid" {
  reef = shaped_reef((x, y) => x + 10.0 * y)
  expect reef.depth(3.0, 5.0) == 53.0
  expect reef.depth(-40.0, -40.0) == 0.0
  expect reef.depth(999.0, 1.0) == 310.0
}

test "a reef points out to sea, and lies between deep water and a beach" {
  reef = Reef.generate(each(0..12))
  (peak_x, _) = reef.peak
  for offset in [-100.0, -30.0, 30.0, 100.0] {
    x = peak_x + offset
    expect first_shallows(reef, x) > first_shallows(reef, peak_x) + 10.0
    expect reef.depth(x, 0.0) == open_sea_depth
    expect reef.depth(x, shore + 6.0) < 0.0
    for y in 0..280 by 4 { expect reef.depth(x, F64(y)) > 0.6 }
  }
}
