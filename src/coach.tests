import ./competitor { Competitor, with_earlier_wipeout, with_surfer }
import ./contest { Contest, act, catch_wave, heat_with_crest_at, put }
import ./follower { follow_advice, keep_left_of_peak, play }
import ./ride { ride_about_to_cut_back_behind }
import ./sea { sea_after, sea_starting_with }
import ./tactics { Skill, Tactics }
import ./heat {
  current_ride, heat_with_ride, meters_back, paddling_at, pump_for, with_contest, with_player,
  with_player_scores, with_current_ride, with_ticks_left,
}

test "following the advice gets two good rides on either arm of any reef" (
  seed: Int,
  goes_left: Bool,
) {
  set_time_limit(120s)
  var heat = Heat.new(seed)
  play(edit heat, rides: 2, goes_left: goes_left)
  expect heat.player.card.second_best >= 100
}

test "following the advice gets two good rides on both arms of the first hundred reefs" {
  set_time_limit(120s)
  var heat = Heat.new(each(0..100))
  play(edit heat, rides: 2, goes_left: each(false, true))
  expect heat.player.card.second_best >= 100
}

test "against any rival, following the advice gets two good rides on either arm of any reef" (
  seed: Int,
  skill: Skill,
  goes_left: Bool,
) {
  set_time_limit(120s)
  var heat = Heat.new(seed, skill)

  // A ride that's banked after a wipeout may be a short one, so it can take more than two.
  while not heat.is_over() and heat.player.card.second_best < 100 {
    play(edit heat, rides: heat.player.card.rides.size + 1, goes_left: goes_left)
  }

  expect heat.player.card.second_best >= 100
}

test "the advice is to wait only where the next wave can be caught" {
  sea = Heat.new(2).sea
  (x, _) = sea.seabed.peak
  expect paddling_advice(Paddler { x, y: 40.0 }, sea) == :move_in
  expect paddling_advice(Paddler { x, y: 70.0 }, sea) == :wait
  expect paddling_advice(Paddler { x, y: 120.0 }, sea) == :breaks_outside
}

test "the open sea isn't called a good spot in the lull between sets" {
  sea = sea_after(6, 31s)
  expect sea.next_wave_at(150.0, 10.0) is none
  expect paddling_advice(Paddler { x: 150.0, y: 10.0 }, sea) == :lull
}

// At high tide it's deep enough for a small wave, but that will have broken on the reef.
test "the lagoon isn't called a good spot" {
  expect paddling_advice(Paddler { x: 150.0, y: 169.0 }, sea_after(793, 65.4s)) == :breaks_outside
}

// Follows the advice, three times a second, until a wave is caught or the heat is over.
fn catches_a_wave(take heat: Heat) -> Bool {
  while not heat.is_over() {
    if heat.ticks_left % 8 == 0 { follow_advice(edit heat) }
    heat.advance()
    if current_ride(heat) is not none { return true }
  }

  false
}

test "the advice leads out of the channel, on either side" {
  expect catches_a_wave(paddling_at(Heat.new(2), each(10.0, 290.0), 200.0))
}

// Anywhere that a surfer can paddle to.
type Column = Int where 10 <= it <= 290
type Row = Int where 10 <= it <= 235

test "from anywhere on any reef, following the advice catches a wave" (
  seed: Int,
  column: Column,
  row: Row,
) {
  set_time_limit(120s)
  expect catches_a_wave(paddling_at(Heat.new(seed), F64(column), F64(row)))
}

// The advice is taken all along a line to the beach, through a set and the lull after it. Then the
// sea runs on, to see what the waves really do.
test "at a good spot, the wave that comes is unbroken, and stands up within a short paddle" (
  seed: Int,
  column: Column,
) {
  set_time_limit(120s)
  var sea = Sea.new(seed), good_spots = List<(Int, F64)>()
  var steep_from = Map<Int, F64>(), unbroken_to = Map<Int, F64>()
  for second in 0..105 {
    for _ in 0..25 {
      sea.advance()
      for number, each in sea.waves {
        crest = each.strips[column]
        if crest.steepness() >= 0.72 and not steep_from.has(number) { steep_from[number] = crest.y }
        if not crest.is_broken() { unbroken_to[number] = crest.y }
      }
    }

    if second >= 55 { continue }
    for row in 10..=235 by 3 {
      (x, y) = (F64(column), F64(row))
      if paddling_advice(Paddler { x, y }, sea) is :wait {
        good_spots.push((sea.next_wave_at(x, y) else ((sea.waves.keys().max() else 0) + 1), y))
      }
    }
  }

  for (number, y) in good_spots {
    expect y < unbroken_to[number] and steep_from[number] < y + 25.0
  }
}

// How steep a wave would get on the present tide, on its way from its crest to the paddler. The
// seabed is straight between soundings, so the shallowest place is on a whole meter or at an end.
fn steepest_on_the_way(next: Wave, paddler: Paddler, sea: Sea) -> F64 {
  crest_y = next.crest_at(paddler.x).y
  var depth = min(sea.depth(paddler.x, crest_y), sea.depth(paddler.x, paddler.y))
  for y in 0..=235 {
    if crest_y < F64(y) < paddler.y { depth = min(depth, sea.depth(paddler.x, F64(y))) }
  }

  steepness_in(depth, next.swell)
}

fn steepness_in(depth: F64, swell: F64) -> F64 { swell * (6.5 / depth).pow(0.25) / (0.78 * depth) }

test "wherever I sit, what the advice says of the next wave is true of it" (
  seed: Int,
  column: Column,
) {
  set_time_limit(120s)
  var sea = Sea.new(seed)
  for _ in 0..30 {
    for _ in 0..50 { sea.advance() }
    for row in 20..=470 {
      paddler = Paddler { x: F64(column), y: F64(row) / 2.0 }
      next = sea.wave(sea.next_wave_at(paddler.x, paddler.y) else continue)
      words = paddling_advice(paddler, sea).words
      here = steepness_in(sea.depth(paddler.x, paddler.y), next.swell)
      breaks_outside =
        next.crest_at(paddler.x).is_broken() or steepest_on_the_way(next, paddler, sea) >= 1.0
      if not words.contains("PADDLE!") { expect words.contains("break outside") == breaks_outside }
      if words.contains("Barely deep enough") { expect 0.75 < here < 1.0 }
      if words.contains("Too deep") { expect here < 0.72 }
    }
  }
}

test "on reef 146, a good spot and then PADDLE! catch the small wave after the first ride" {
  var heat = Heat.new(146), told = List<Advice>()
  play(edit heat, rides: 1, ticks_between_looks: 1)
  while heat.player.surfer is :towed(_) { heat.advance() }

  number = heat.player.next_wave(heat.sea) else panic("no wave is coming")
  expect heat.sea.wave(number).swell.round_to(1) == 1.1
  while heat.player.next_wave(heat.sea) == some(number) {
    told.push(advice(heat))
    follow_advice(edit heat)
    heat.advance()
  }

  told.dedup()
  expect told == [:move_in, :wait, :paddle] and heat.player.waves.has(number)
}

test "at a good spot, PADDLE! comes at 10 m for a wave of 1.25 m, and at 12 m for one of 2 m" {
  (swell, meters) = each((1.25, 10.0), (2.0, 12.0))
  var sea = sea_starting_with(swell, seed: 6)
  (x, _) = sea.seabed.peak
  sea.advance()

  // The wave rolls in until the good spots are that far ahead of it.
  while sea.depth(x, sea.wave(0).crest_at(x).y + meters) > sea.wave(0).breaking_depth() + 0.8 {
    sea.advance()
  }

  y = sea.wave(0).crest_at(x).y + meters
  expect paddling_advice(Paddler { x, y: y + 0.1 }, sea) == :wait
  expect paddling_advice(Paddler { x, y: y - 0.1 }, sea) == :paddle
}

// A surfer who was told that they're in a good spot for the wave with this number.
data Attempt { competitor: Competitor, number: Int }

// The good spots on a grid over the whole reef, for waves that have yet to come close.
fn attempts_on(sea: Sea) -> List<Attempt> {
  var attempts = List<Attempt>()
  for column in 10..=290 by 20 {
    for row in 40..=235 by 3 {
      paddler = Paddler { x: F64(column), y: F64(row) }
      number = sea.next_wave_at(paddler.x, paddler.y) else continue
      if paddling_advice(paddler, sea) is :wait
          and paddler.y - sea.wave(number).crest_at(paddler.x).y > 15.0 {
        competitor = with_surfer(Competitor.new(:player, sea), :paddling(paddler))
        attempts.push(Attempt { competitor, number })
      }
    }
  }

  attempts
}

// Puts a surfer at every good spot, every ten seconds, and has them follow the advice until their
// wave has come. Returns the swell of each one's wave, and whether they caught it.
fn outcomes_of_good_spots(seed: Int, ticks_between_looks: Int) -> List<(F64, Bool)> {
  var sea = Sea.new(seed), attempts = List<Attempt>(), outcomes = List<(F64, Bool)>()

  // In the water, the pro does just what the advice says, at once.
  tactics = Tactics.new(:pro, seed)
  while sea.ticks < 1500 or not attempts.is_empty() {
    if sea.ticks < 1500 and sea.ticks % 250 == 0 { attempts += attempts_on(sea) }
    sea.advance()
    for edit attempt in attempts {
      edit competitor = attempt.competitor
      competitor.advance(sea, may_catch: true)
      if competitor.next_wave(sea) != some(attempt.number) {
        outcomes.push((sea.wave(attempt.number).swell, competitor.is_riding()))
      } else if sea.ticks % ticks_between_looks == 0
          and tactics.choose(competitor.surfer, sea) is some(action) {
        competitor.act(action, sea)
      }
    }

    attempts.retain(attempt => attempt.competitor.next_wave(sea) == some(attempt.number))
  }

  outcomes
}

test "from a good spot anywhere, following the advice misses at most 1 in 50 waves of any size" {
  set_time_limit(120s)
  ticks_between_looks = each(1, 8)
  var tries = List.filled(10, 0), misses = List.filled(10, 0)
  for seed in 0..30 {
    for (swell, is_caught) in outcomes_of_good_spots(seed, ticks_between_looks) {
      // There's a size for each 0.1 m, from 1.1 to 2.1.
      size = ((swell - 1.1) * 10.0).floor().to_int(0, 9) else panic("no wave is that size")
      tries[size] += 1
      if not is_caught { misses[size] += 1 }
    }
  }

  for size in 0..10 {
    expect tries[size] >= 200 and 50 * misses[size] <= tries[size]
  }
}

test "on a wave, the advice reads the face ahead, on either arm" {
  // The depth at each distance from the peak, in tens of meters. A wave of 1.6 m breaks in 2.5.
  (depths, distance, is_heading_out, expected) = each(
    ([2.0, 2.0, 2.0, 3.2, 3.6, 4.0], 10.0, true, Advice.hang_on),
    ([2.0, 2.0, 2.0, 3.2, 3.6, 4.0], 35.0, true, Advice.pump),
    ([2.0, 2.0, 2.0, 3.2, 3.6, 4.0], 35.0, false, Advice.turn_out),
    ([2.0, 2.0, 2.0, 3.2, 3.6, 4.0], 45.0, true, Advice.cut_back),
    ([2.0, 2.0, 2.0, 3.2, 2.7, 4.0], 35.0, true, Advice.race),
    ([2.0, 2.0, 2.0, 2.7, 2.7, 2.7], 35.0, true, Advice.closing_out),
  )
  seabed = reef.shaped_reef((x, _) => depths[((x - 150.0).abs() / 10.0).to_int_clamped(0, 5)])
  var on = Wave.new(1.6)
  for _ in 0..30 { on.advance(seabed, 0.0) }

  is_right = each(true, false)
  x = if is_right { 150.0 + distance } else { 150.0 - distance }
  expect riding_advice(Ride.new(x, is_right == is_heading_out), on, 150.0) == expected
}

test "while the board comes round, the advice is to turn again only under a falling lip" {
  // This has broken up to x = 170, and its lip is still in the air.
  on = wave.broken_at(150.0, 1.6, reef.shaped_reef((x, _) => if x <= 170.0 { 2.0 } else { 3.6 }))
  (x, expected) = each((175.0, Advice.pump), (168.0, Advice.turn_out))
  var ride = Ride.new(x, true)
  ride.steer(:left, on)
  expect riding_advice(ride, on, 150.0) == expected

  while ride.x > x - 1.0 { expect ride.advance(on) is none }
  expect riding_advice(ride, on, 150.0) == :turn_out
}

test "a closeout is called in time to kick out" {
  var heat = heat_with_ride(seed: 6), warned_ticks = 0
  while current_ride(heat) is not none {
    if advice(heat) is :closing_out { warned_ticks += 1 }
    pump_for(edit heat, 1)
  }

  expect heat.player.ride_before_tow().ending is :wiped_out
  expect warned_ticks >= 35
}

// On these, a fast section met a coral head, the channel led into the shore break, or the advice
// was to cut back just before a fast section.
test "reefs that once beat the advice can be surfed" {
  var heat = Heat.new(each(245, 554, 1059, 1343, 1714, 2115))
  play(edit heat, rides: 2)
  expect heat.player.card.second_best >= 100
}

test "a player who does just as they're told gets the cutback that they were asked for" {
  var heat = Heat.new(7)
  while advice(heat) is not :cut_back {
    if heat.ticks_left % 8 == 0 { follow_advice(edit heat) }
    heat.advance()
  }

  score = current_ride(heat)?.score()
  follow_advice(edit heat)
  while current_ride(heat)?.score() == score {
    expect advice(heat) is not :turn_out
    heat.advance()
  }

  expect current_ride(heat)?.turns.last()?.turn == some(:cutback)
}

// The player reverses as soon as they're asked to, and otherwise looks three times a second.
test "after a reversal that it asked for, the advice asks for no other until the meter is made" (
  seed: Int,
  goes_left: Bool,
) {
  set_time_limit(120s)
  var heat = Heat.new(seed), path = List<F64>()
  if goes_left {
    heat = paddling_at(heat, heat.position().0 - 10.0, heat.position().1)
  }

  while not heat.is_over() and heat.player.card.rides.size < 2 {
    asks_to_reverse = advice(heat) is :cut_back | :turn_out
    if heat.player.surfer is :riding(number, ride) {
      if not path.is_empty() {
        path.push(ride.x)
        if meters_back(path, ride.is_going_right) >= 1.0 {
          path.clear()
        } else {
          expect not asks_to_reverse or heat.sea.wave(number).crest_at(ride.x).is_broken()
        }
      }

      if asks_to_reverse { path = [ride.x] }
    } else {
      path.clear()
    }

    if asks_to_reverse or heat.ticks_left % 8 == 0 { follow_advice(edit heat) }
    heat.advance()
  }
}

test "the advice says that a wave is the rival's once it's called, and after it's been ridden" {
  var heat = heat_with_crest_at(66.0, holder: :rival)
  put(edit heat, :rival, along: -5.0, ahead: 10.0)
  put(edit heat, :player, along: 5.0, ahead: 3.0, y_speed: 3.7)
  expect advice(heat) == :paddle

  act(edit heat, :rival, :press(:down))
  expect advice(heat) == :rivals_wave

  catch_wave(edit heat, :rival)
  act(edit heat, :rival, :kick_out)
  put(edit heat, :player, along: each(5.0, 35.0), ahead: each(3.0, 30.0))
  expect advice(heat) == :rivals_wave
}

test "the advice is to paddle for a wave that I've called, but not after the horn" {
  var heat = heat_with_crest_at(66.0, holder: :player)
  put(edit heat, :player, along: 5.0, ahead: 10.0)
  heat.press(:down)
  expect advice(heat) == :paddle and advice(with_ticks_left(heat, 0)) == :time_up
}

// The waves that the novice left all outran the player at one section, and four rides of five fell.
test "a reef that beat the advice only against a rival can be surfed" {
  var heat = Heat.new(1625, :novice)
  play(edit heat, rides: 2, goes_left: true)
  expect heat.player.card.second_best >= 100
}

fn has_points_under_falling_lip(heat: Heat) -> Bool {
  :riding(number, ride) = heat.player.surfer else return false
  crest = heat.sea.wave(number).crest_at(ride.x)
  ride.score() > 0 and crest.is_broken() and not crest.is_white_water()
}

test "the advice is to play safe only against a rival, after a wipeout, until two rides score" {
  var heat = Heat.new(1625, :novice)
  while heat.player.last_ride?.ending != some(:wiped_out)
      or not has_points_under_falling_lip(heat) {
    expect not heat.is_over() and advice(heat) is not :bank_ride
    if heat.ticks_left % 8 == 0 {
      follow_advice(edit heat)
      keep_left_of_peak(edit heat)
    }

    heat.advance()
  }

  expect advice(heat) == :bank_ride and advice(heat).is_urgent
  expect advice(with_contest(heat, none)) is not :bank_ride | :closing_out
  expect advice(with_player_scores(heat, [5, 5])) is not :bank_ride | :closing_out
}

test "low under a falling lip, a ride of 0 doesn't end the advice to bank, and a ride of 1 does" {
  cases: List<(Bool, List<Size>, Bool)> = [
    (true, [400, 0], true),
    (true, [400, 1], false),
    (false, [400, 0], false),
    (false, [], false),
  ]
  (has_wiped_out, rides, is_advised) = each(cases)
  var heat = heat_with_ride(6)
  :riding(number, _) = copy heat.player.surfer else panic("a wave was caught")
  pump_for(edit heat, 150)
  heat = with_current_ride(heat, ride_about_to_cut_back_behind(0, heat.sea.wave(number)))
  heat = with_contest(heat, Contest.new(:club, 6, heat.sea))
  if has_wiped_out { heat = with_player(heat, with_earlier_wipeout(heat.player)) }
  heat = with_player_scores(heat, rides)

  crest = heat.sea.wave(number).crest_at(heat.position().0)
  expect crest.is_broken() and not crest.is_white_water() and advice(heat) is not :closing_out
  expect (advice(heat).words == "The lip is falling! Space keeps your points.") == is_advised
}
