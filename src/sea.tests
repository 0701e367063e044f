// Where a wave breaks all along the reef, if it comes `ticks` into the session.
fn line_of(swell: F64, seed: Int, ticks: Int) -> List<F64?> {
  var sea = Sea { ..Sea.new(seed), ticks, rest_of_set: [swell] }
  for _ in 0..30 * ticks_per_second {
    sea.advance()
    sea.next_wave_tick = Int.max_value()
  }

  sea.break_line
}

test "waves come in sets of three or four, with a lull after each" {
  var sea = Sea.new(each(0..3)), gaps = "", last_tick = 0
  sea.send_wave()
  for _ in 0..12 {
    sea.ticks = sea.next_wave_tick
    gaps.add(if sea.ticks - last_tick > ticks_between_waves { "|" } else { "w" })
    last_tick = sea.ticks
    sea.send_wave()
  }

  expect gaps.cut_last('|').0.split('|').all(set => set is "ww" | "www")
}

test "there are sets of both sizes" {
  var rng = random.new(1), sizes = Set<Int>()
  for _ in 0..20 { sizes.add(generate_set(edit rng).size) }
  expect sizes == Set.of([3, 4])
}

test "every set has a small wave and a big one" (seed: Int) {
  var rng = random.new(seed)
  swells = generate_set(edit rng)
  expect swells.any(swell => swell < 1.45) and swells.any(swell => swell > 1.75)
  expect swells.all(swell => smallest_swell <= swell <= largest_swell)
}

test "the tide goes the way that it says, and is part of the depth" {
  now = Sea.new(each(0..6))
  later = Sea { ..now, ticks: 1 }
  expect (later.tide() > now.tide()) == now.is_tide_rising()
  expect now.depth(150.0, 0.0) == reef.open_sea_depth + now.tide()
}

test "the tide moves 0.4 m either side of its mean" {
  sea = Sea.new(each(0..3))
  tides = List.filled_by(480, second => Sea { ..sea, ticks: second * ticks_per_second }.tide())
  expect tides.all(tide => tide.abs() <= 0.4) and tides.sum().abs() < 1e-9
  expect tides.any(tide => tide > 0.399) and tides.any(tide => tide < -0.399)
}

test "waves break at the depth that the player is shown, and the line is left just there" {
  // These are a quarter of a tide apart.
  var sea = Sea { ..Sea.new(3), ticks: each(0, 120, 240, 360) * ticks_per_second }, breaks = 0
  for _ in 0..45 * ticks_per_second {
    before = copy sea
    sea.advance()
    var line = copy before.break_line
    for number, earlier in before.waves {
      now = sea.wave(number)
      for strip, crest in now.strips {
        if earlier.strips[strip].is_broken() { continue }
        depth = sea.depth(F64(strip), crest.y)
        expect crest.is_broken() == (depth <= now.breaking_depth())
        if crest.is_broken() {
          line[strip] = crest.y
          breaks += 1
        }
      }
    }

    expect sea.break_line == line
  }

  expect breaks > 100
}

test "the same wave breaks on the same line when the tide comes round again" {
  period = 480 * ticks_per_second
  (first, again) = (line_of(1.6, 3, 0), line_of(1.6, 3, period))
  expect first.count(y => y is not none) > 50
  for strip, y in first { expect (y else 0.0).is_near(again[strip] else 0.0, 1e-6) }
}

test "a wave breaks on the same line whatever waves come before and after it" {
  var busy = sea_after(3, 10s)
  var lone = Sea { ..busy, waves: Map() }
  for _ in 0..35 * ticks_per_second {
    busy.advance()
    lone.advance()
    lone.next_wave_tick = Int.max_value()
  }

  expect busy.waves.keys().first_items(3) == [0, 1, 2] and lone.waves.keys() == [1]
  expect busy.wave(1) == lone.wave(1) and lone.wave(1).strips.any(crest => crest.is_broken())
}

test "the line is further in at high tide than at low tide" {
  period = 480 * ticks_per_second
  rising = Sea.new(3)
  high_tick = ((tau * 1.25 - rising.tide_phase) / tau * F64(period)).to_int_clamped()
  (high, low) = (line_of(1.6, 3, high_tick), line_of(1.6, 3, high_tick + period / 2))
  expect high[150] is some(inner) and low[150] is some(outer) and inner > outer + 10.0
}

test "waves keep their order, and are forgotten once they're up the beach" {
  sea = sea_after(1, 130s)
  expect not sea.waves.has(0) and 3 < sea.waves.size < 12
  crests = sea.waves.map((_, each) => each.crest_at(150.0).y)
  for i in 1..crests.size { expect crests[i] < crests[i - 1] }

  next = sea.next_wave_at(150.0, 80.0) else panic("there's always a wave on its way")
  expect sea.wave(next).crest_at(150.0).y <= 80.0 < sea.wave(next - 1).crest_at(150.0).y
}

// A ride keeps only its wave's number, so the wave mustn't be forgotten under it.
test "a wave is kept until the last of it is up the beach" {
  var sea = sea_after(1, 1s), last_seen = copy sea.wave(0)
  while sea.waves.get(0) is some(first) {
    last_seen = copy first
    sea.advance()
  }

  expect last_seen.strips.all(crest => crest.y > reef.shore and crest.height == 0.0)
}
