import ./timing { tick_time }

pub fn sea_after(seed: Int, time: Duration) -> Sea {
  var sea = Sea.new(seed)
  for _ in 0..time.ms() / tick_time.ms() { sea.advance() }
  sea
}

// A sea whose first wave will have this swell.
pub fn sea_starting_with(swell: F64, seed: Int) -> Sea {
  Sea { ..Sea.new(seed), rest_of_set: [swell] }
}
