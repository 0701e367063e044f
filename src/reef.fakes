// A seabed of any shape, for the tests of what happens over it.
pub fn shaped_reef(depth_at: fn(F64, F64) -> F64) -> Reef {
  soundings = List.filled_by(soundings_across * soundings_across, index => {
    depth_at(F64(index % soundings_across) * spacing, F64(index / soundings_across) * spacing)
  })

  Reef { peak: (width / 2.0, peak_y), soundings: Frozen.of(soundings) }
}
