// Rolls a wave in until it breaks at `x`.
pub fn broken_at(x: F64, swell: F64, seabed: Reef, tide: F64 = 0.0) -> Wave {
  var wave = Wave.new(swell)
  while not wave.crest_at(x).is_broken() { wave.advance(seabed, tide) }
  wave
}
