import random
import ./follower { follow_advice, reversing_arrow }
import ./ride { extra_pace, ride_half_way_back, ride_stalling }
import ./wave

fn ticks_until_paddling(edit heat: Heat) -> Int {
  var ticks = 0
  while heat.player.surfer is not :paddling(_) {
    heat.advance()
    ticks += 1
  }

  ticks
}

test "a surfer who never paddles catches nothing, and the heat ends after four minutes" {
  var heat = Heat.new(1), ticks = 0
  while not heat.is_over() {
    heat.advance()
    ticks += 1
    expect heat.player.surfer is :paddling(_)
  }

  expect ticks == 240 * 25 and heat.player.card.total() == 0
}

test "a surfer who sits inside the break is washed a few meters in by a wave, and nothing worse" {
  var heat = Heat.new(1)
  (x, _) = heat.sea.seabed.peak
  heat = paddling_at(heat, x, 130.0)
  while heat.sea.wave(0).crest_at(x).y < 155.0 { heat.advance() }
  expect heat.player.surfer is :paddling(paddler) and paddler.x == x and 133.0 < paddler.y < 140.0
}

test "a ride heads away from the peak" {
  heat = heat_with_ride()
  expect current_ride(heat) is some(ride)
    and ride.is_going_right
    and ride.x > heat.sea.seabed.peak.0
}

test "a ride that's caught on the left of the peak goes left, along the open face" {
  var heat = heat_with_ride(along: -10.0)
  (peak_x, _) = heat.sea.seabed.peak
  expect current_ride(heat) is some(ride) and not ride.is_going_right and ride.x == peak_x - 5.0

  pump_for(edit heat, 150)
  expect current_ride(heat) is some(ride) and ride.x < peak_x - 25.0 and ride.score() > 0
}

test "the surfer stands up on the wave that they paddled for, within its face" {
  heat = heat_with_ride(each(1, 2, 6))
  (x, y) = heat.position()
  expect heat.player.surfer is :riding(number, _)
    and heat.sea.next_wave_at(x, y) == some(number)
    and 0.0 < y - heat.sea.wave(number).crest_at(x).y < 1.0
}

test "a ride counts once it's completed, and only once" {
  var heat = heat_with_ride()
  pump_for(edit heat, 200)
  score = current_ride(heat)?.score() else panic("the ride ended early")
  expect score > 0 and heat.player.card.total() == 0

  heat.kick_out()
  heat.kick_out()
  expect heat.player.card.rides == [score] and heat.player.card.total() == score
  expect 124 <= ticks_until_paddling(edit heat) <= 126
  expect heat.position() == Heat.new(1).position() and heat.player.card.rides == [score]
}

test "a wipeout loses the ride's points, and it's too late to kick out in white water" {
  var heat = heat_with_ride()
  pump_for(edit heat, 150)
  heat.press(:left)
  while current_ride(heat) is some(ride) {
    if ride.balance < 0.3 { heat.kick_out() }
    pump_for(edit heat, 1)
  }

  lost = heat.player.ride_before_tow()
  expect lost.ending is :wiped_out and lost.score > 0
  expect heat.player.card.rides.is_empty()
  expect 224 <= ticks_until_paddling(edit heat) <= 226
}

test "a ride that's under way at the horn is finished, and counts" {
  var heat = with_ticks_left(heat_with_ride(), 10)
  pump_for(edit heat, 150)
  expect heat.ticks_left == 0 and not heat.is_over()

  heat.kick_out()
  expect heat.is_over() and heat.player.card.total() > 0

  ticks = heat.sea.ticks
  heat.advance()
  expect heat.sea.ticks == ticks
}

type Move = press(Arrow) | kick_out | wait(u8)
type Moves = List<Move> where it.size <= 30

test "whatever is pressed, the surfer stays on the reef and the total never falls" (moves: Moves) {
  var heat = heat_with_ride()
  for move in moves {
    total = heat.player.card.total()
    match move {
      :press(arrow) => heat.press(arrow)
      :kick_out => heat.kick_out()
      :wait(ticks) => for _ in 0..ticks / 4 { heat.advance() }
    }

    (x, y) = heat.position()
    expect -15.0 < x < 315.0 and 0.0 < y < 310.0
    expect heat.player.card.total() >= total
  }
}

// Moves a ride on by a tick, and says whether it gained pace if it dropped, and lost pace if not.
fn trades_height_for_pace(edit heat: Heat) -> Bool {
  before = current_ride(heat) else return true
  heat.advance()
  :riding(number, after) = heat.player.surfer else return true

  // The proof of this rule has wider limits than these, so it covers real rides.
  crest = heat.sea.wave(number).crest_at(before.x)
  expect 0.5 < before.pace < 15.0 and 0.0 <= before.lift <= 1.0
  expect 0.0 < crest.height < 4.0 and 0.1 < crest.depth < 7.0

  if after.lift < before.lift { after.pace > before.pace } else { after.pace < before.pace }
}

test "on every tick of an erratic ride, dropping gains pace and climbing costs it" (seed: Int) {
  var heat = heat_with_ride(), rng = random.new(seed)
  while current_ride(heat) is some(ride) {
    pump(edit heat, :long)
    if rng.chance(0.04) {
      heat.press(rng.choice(Arrow.all) else panic("there are arrows"))
    }

    expect current_ride(heat) is some(steered) and steered.pace <= ride.pace
    expect trades_height_for_pace(edit heat)
  }
}

// Drag used to outweigh the drop in the last tick before a bottom turn, and in white water.
test "dropping gains pace all through a pumped ride, even one that ends in a closeout" {
  var heat = heat_with_ride(seed: 6), ticks = 0
  while heat.player.is_riding() {
    pump(edit heat, :long)
    expect trades_height_for_pace(edit heat)
    ticks += 1
  }

  expect ticks > 250 and heat.player.ride_before_tow().ending is :wiped_out
}

fn cutback_gaps(ride: Ride) -> List<Size> {
  ride.turns.filter(scored => scored.turn is :cutback).map(scored => scored.gap)
}

// This keeps the board's whole path since it was last reversed, and works out the cutbacks from it.
fn expect_only_real_cutbacks(take heat: Heat, takeoff_x: F64, edit rng: random.Rng) {
  var path: List<F64> = [takeoff_x], could_score = false, gaps = List<Size>()
  :riding(number, _) = copy heat.player.surfer else return
  while current_ride(heat) is some(before) {
    pump(edit heat, :short)
    if rng.chance(0.05) {
      heat.press(reversing_arrow(before))
      run = if before.is_going_right { before.x - path[0] } else { path[0] - before.x }
      is_in_foam = heat.sea.wave(number).crest_at(before.x).is_white_water()
      could_score = before.pace >= 3.5 and run >= 4.0 and not is_in_foam
      path = [before.x]
    }

    expect current_ride(heat) is some(steered) and cutback_gaps(steered) == gaps

    heat.advance()
    after = current_ride(heat) else return
    path.push(after.x)
    if could_score and meters_back(path, after.is_going_right) >= 1.0 {
      could_score = false
      on = heat.sea.wave(number)
      if on.gap_to_edge(wave.strip_at(after.x)) is some(gap)
          and not on.crest_at(after.x).is_white_water() {
        gaps.push(gap)
      }
    }

    expect cutback_gaps(after) == gaps
  }
}

test "in an erratic ride, a cutback counts once, just when the board is first a meter back" (
  seed: Int,
  goes_left: Bool,
) {
  set_time_limit(120s)
  var heat = heat_with_ride(along: if goes_left { -10.0 } else { 0.0 }), rng = random.new(seed)
  (takeoff_x, _) = heat.position()
  for _ in 0..5 {
    expect_only_real_cutbacks(heat, takeoff_x, edit rng)
    pump_for(edit heat, 50)
  }
}

// Zigzags by the edge, and sometimes runs along the lip or the trough. It works out from the turns
// what pace is due on each tick, and returns how many rebounds there were.
fn zigzag(take heat: Heat, edit rng: random.Rng) -> Int {
  :riding(number, _) = copy heat.player.surfer else return 0
  var rebounds = 0, paid = 0, turned_at = heat.position().0
  while current_ride(heat) is some(ride) {
    if rng.chance(0.25) { pump(edit heat, :medium) }
    gap = heat.sea.wave(number).gap_to_edge(wave.strip_at(ride.x)) else 99
    if gap <= 7 and (ride.x - turned_at).abs() >= 3.5 and rng.chance(0.2) {
      heat.press(reversing_arrow(ride))
      turned_at = ride.x
    }

    before = current_ride(heat) else panic("a key can't end a ride")
    heat.advance()
    after = current_ride(heat) else break
    rebounds = cutback_gaps(after).count(meters => meters <= 5)
    extra = extra_pace(before, after, heat.sea.wave(number))
    if after.lift > before.lift {
      expect extra == 0.0 and after.pace < max(before.pace, 0.1)
    } else {
      expect extra == F64(rebounds - paid) and after.pace < 15.0
      paid = rebounds
    }
  }

  rebounds
}

test "in a zigzag by the edge, each rebound gives 1 m/s once, and every climb costs pace" {
  set_time_limit(120s)
  var heat = heat_with_ride(each(1, 2, 6), along: each(0.0, -10.0))
  var rng = random.new(0)
  var rebounds = 0
  for _ in 0..10 {
    for _ in 0..5 { rebounds += zigzag(heat, edit rng) }
    pump_for(edit heat, 25)
  }

  expect rebounds >= 10
}

test "kicking out after a rebound keeps its points, and the next ride gets none of its pace" {
  var heat = heat_about_to_cut_back(3, is_climbing: each(false, true))
  heat.advance()
  heat.kick_out()
  expect heat.player.card.rides == [200 + 88]

  while not heat.player.is_riding() {
    expect not heat.is_over()
    follow_advice(edit heat)
    heat.advance()
  }

  :riding(number, first) = copy heat.player.surfer else panic("a wave was caught")
  heat.advance()
  expect first.pace == 3.0
  expect current_ride(heat) is some(next) and extra_pace(first, next, heat.sea.wave(number)) == 0.0
}

test "kicking out before the meter is made leaves the ride without its cutback" {
  var heat = with_current_ride(heat_with_ride(), ride_half_way_back())
  heat.kick_out()
  expect heat.player.card.rides == [200]
}

test "a ride that ends keeps a cutback that was made on its last tick, and not one that wasn't" {
  var heat = heat_with_ride()
  pump_for(edit heat, 150)
  (meters, is_made) = each((0.5, false), (0.99, true))
  heat = with_current_ride(heat, ride_stalling(heat.position().0, meters))
  heat.advance()
  expect heat.player.ride_before_tow().ending is :left_behind
  expect heat.player.card.rides.size == 1 and (heat.player.card.total() > 200) == is_made
}

test "paddling out from near the beach, the surfer isn't carried back by foam that doesn't show" {
  var heat = paddling_at(Heat.new(0), 150.0, 235.0)
  while heat.sea.wave(0).crest_at(150.0).y < 215.0 { heat.advance() }
  expect heat.sea.wave(0).crest_at(150.0).height < 0.2

  for _ in 0..200 {
    (_, y) = heat.position()
    heat.press(:up)
    heat.advance()
    expect heat.position().1 < y
  }

  expect heat.sea.wave(0).crest_at(150.0).y > heat.position().1
}

test "on reef 7, the waves break in the same places at the same ticks with any rival as with none" {
  var alone = Heat.new(7), contested = Heat.new(7, each(Skill.all))
  while not alone.is_over() {
    alone.advance()
    contested.advance()
    expect contested.sea.waves == alone.sea.waves
      and contested.sea.break_line == alone.sea.break_line
  }

  expect contested.contest is some(contest) and contest.rival.card.total() > 0
}

// The keys of whole heats. A dot is eight ticks.
const keys_on_reef_0 = """
  .........................s.s.s.s.s.s.s.s...w...s...w...s...w...s...aw..d.s...w...s...w...s...w..
  .s...w...s...w...s...w...s...w...s....w.................s.s.s.s.s.s.s.s.s.s.s.s.s.s.s.s.s.s.s...
  .w....s....w....s....w....s....w....s....w...s...w...s...w...s...w...s...w...s...w..............
  ...s.s.s.s.s.s.s.s.s.s.s.....................s.s.s.s.s.s.s.s.s.s.s.s....w...s...w...s...w...s...
  w...s...w...s...w...s...w...s...w...s...w...s...w...s...w.......................................
  s.s.s.s.s.s.s.s.s....w...s...w...s...w.a..ds...w...s...w...s...w...s...w...s...w...s...w...s...w
  ...s...w...s...w...s...w.......................................s.s.s.s.s.s....w...s...w...s...w.
  ..s...w.a..ds...w...s...w...s...w...s...w...s...w...s...w...s...w...s...w...s...................
  s.w.w.w.w.w.w.w.w...........s.s.s.s.s.s.s....w....s....w..a..s.d...w...s...w...s...w...s...w...s
  ...w...s...w...s...w..a.s..d.w...s...w...s...w....................s.s.s.s.w.w.w.w.w.w.w.w.w.w...
  ......s.s.s.s.s.s.s....w....s....w...a.s..d..w...s...w...s...w...s...w...s...w...s...w...s...w..
  a.s..d.w...s...w...s...w....
  """

const keys_on_reef_7 = """
  ............................s.s.s.s.s.s.s.s.s....w....s...w...s...w...s...aw..d.s...w...s...w...
  s...w...s...w...s...w...s...w...s...w...s....w..................s.s.s.s....w...s...w...s...w...s
  ...w...s...w...s...aw..d.s...w...s...w...s...w...s...w...s...w...s...................s.s.s.s....
  w...s...w...s...w...s..a.w.d..s...w...s...w...s...w...s...w...s...w...as..d.w...s...w...s...w...
  s...w.................s.s.s.......................s.s.s.s.s.s.s.s.s.s.s....w....s....w...a.s.d..
  .w...s...w...s...w...s...w...s...w...s...w...s...w...s...w...s...w...s..........................
  ..........................................s.s.s.s.s.s.s.s....w...s...aw...ds...w...s...w...s...w
  ...s...w...s...w...s...w...s...w...s...w...as..d.w...s...w...s..................................
  .......s.s.s.s.s.s.s....w...s...w...s.a..w.d..s...w...s...w...s...w...s...w...s...w...s...w...s.
  ..aw..d.s...w...s...w....................s.s.s.s.s.s.s.s.s.s.s.s.s.s.s.s......................s.
  s.s.s.s.s.s.s.s.s.s....w....s....w....s....w....s....w....s....w....s...w...s...w...s...w...s...
  w...s.
  """

const keys_on_reef_8 = """
  s.s.s.s.s.s.s.s.s.s.s.s.s.s......................s.s.s.s.s.s.s.s.s....w...s...w...s...w...s...w.
  ..s...w...s...w...s...w...s...w...s...w...s...w...s...w........................................s
  .s.s.s.s.s....w....s....w.a...ds....w....s....w....s....w...s...w...s..a.w.d...s...w...s...w...s
  ...w...s....w...................s.s.s.s........................................................s
  .s.s.s.s.s.s....w...s...w...s...w.a..ds...w...s...w...s...w...s...w...s...w...s...w...s...w...s.
  .a.w.d..s...w...s..................s.......................................................s.s.s
  .s.s.s.s.s....w...s...w...s...w...s...w.a..s.d..w...s...w...s...w...s...w...s...w...s...w...s.a.
  .dw...s...w...s...w..................s.s.s.s.s.s................................................
  ....s.s.s.s.s.s.s.s.s.s....w...s...w...s...w...s...w...s...w...s.a..w.d..s...w...s...w...s...w..
  ............................w.w.w.w.w..................s.s.s.s.s.s.s.s....w...s...w...s..a.w.d..
  s...w...s...w...s...w...s...w...s...w.a..ds...w...s...w...s...w...s...w...s...w....
  """

// These were recorded before there were rivals.
test "alone, the same keys at the same ticks give the rides that they always have" {
  (seed, keys, last_tick, rides) = each(
    (0, keys_on_reef_0, 6700, "[596, 446, 604, 572, 612, 517, 511]"),
    (7, keys_on_reef_7, 6735, "[595, 493, 589, 471, 512, 501, 467]"),
    (8, keys_on_reef_8, 6733, "[356, 531, 625, 727, 590]"),
  )
  var heat = Heat.new(seed)
  for key in keys.replace("\n", "").chars {
    match key {
      'w' => heat.press(:up)
      's' => heat.press(:down)
      'a' => heat.press(:left)
      'd' => heat.press(:right)
      else => for _ in 0..8 { heat.advance() }
    }
  }

  expect heat.is_over() and "{heat.player.card.rides}" == rides and heat.sea.ticks == last_tick
}
