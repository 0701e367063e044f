import ./follower { pumping_arrow, reversing_arrow }
import ./sea

// The keys are pressed at once, and then there's time for the board to come round.
fn turns_after(take ride: Ride, arrows: [Arrow]) -> List<ScoredTurn> {
  on = wave_with_edge()
  for arrow in arrows { ride.steer(arrow, on) }
  for _ in 0..20 { _ = ride.advance(on) }
  ride.turns
}

// Rides for ten seconds, or to the end.
fn run(edit ride: Ride, on: Wave, pumps: Bool) -> Ending? {
  for _ in 0..250 {
    if pumps and pumping_arrow(ride, :long) is some(arrow) { ride.steer(arrow, on) }
    if ride.advance(on) is some(ending) { return ending }
  }

  none
}

test "dropping gains pace and climbing costs it, on any face and at any pace" {
  crest = Crest { y: 0.0, depth: each(2.6, 3.5, 6.5), height: each(1.1, 2.0) }
  var pace = 2.0
  while pace < 11.0 {
    step = (0.42 + 0.05 * pace) * tick_seconds
    expect pace_after(pace, 0.5, 0.5 - step, crest) > pace
    expect pace_after(pace, 0.5, 0.5 + step, crest) < pace
    pace += 0.5
  }
}

test "a drop gains pace however slight it is, even fast through low white water" {
  crest = Crest { y: 0.0, depth: 1.1, height: 0.6, broken_for: each(none, some(3.0)) }
  expect pace_after(10.0, 0.5, 0.5 - each(0.0001, 0.037), crest) > 10.0
}

test "a cutback keeps 92% of the pace, and takes the board back along the wave" {
  on = wave_with_edge()
  var ride = riding_at(120.0, 0.9, false)
  ride.steer(:left, on)
  expect ride.pace.is_near(6.44, 1e-9)

  for _ in 0..25 { _ = ride.advance(on) }
  expect ride.swing == -1.0 and ride.x < 118.0
}

test "a board that's held along the lip or in the trough bogs down" {
  on = wave_with_edge()
  lift = each(0.0, 1.0)
  var ride = riding_at(120.0, lift, is_climbing: lift == 1.0)
  for _ in 0..25 { _ = ride.advance(on) }
  expect ride.lift == lift and 5.4 < ride.pace < 5.6
}

test "pumping builds pace on a steep face, and can't keep it on a flat one" {
  var steep = Ride.new(110.0, true), flat = Ride.new(110.0, true)
  expect run(edit steep, wave_with_edge(), pumps: true) is none and steep.pace > 6.0
  expect run(edit flat, wave_with_edge(6.0), pumps: true) == some(:left_behind)
}

test "a surfer who only stands there is left behind" {
  var ride = Ride.new(110.0, true)
  expect run(edit ride, wave_with_edge(), pumps: false) == some(:left_behind)
  expect ride.score() == 0
}

test "a turn is named by where it is on the face, and scored by its gap to the edge" {
  expect turns_after(riding_at(106.0, 0.2, false), [:up])
    == [ScoredTurn { turn: :bottom_turn, gap: 5 }]
  expect turns_after(riding_at(111.0, 0.7, true), [:down])
    == [ScoredTurn { turn: :top_turn, gap: 10 }]
  expect turns_after(riding_at(101.0, 0.9, true), [:down])
    == [ScoredTurn { turn: :off_the_lip, gap: 0 }]
  expect turns_after(riding_at(140.0, 0.5, true), [:left])
    == [ScoredTurn { turn: :cutback, gap: 38 }]
}

// The turn that an arrow makes at this height, after a run from the last turn's height.
fn turn_between(from_lift: F64, lift: F64, arrow: Arrow) -> Turn? {
  ride = Ride { ..riding_at(106.0, lift, arrow == :down), lift_at_last_turn: from_lift }
  turns_after(ride, [arrow]).first()?.turn
}

test turn_between {
  0.9, 0.35, :up   => :bottom_turn
  0.9, 0.36, :up   => none
  0.51, 0.2, :up   => :bottom_turn
  0.49, 0.2, :up   => none
  0.1, 0.59, :down => none
  0.1, 0.6, :down  => :top_turn
  0.1, 0.84, :down => :top_turn
  0.1, 0.85, :down => :off_the_lip
  0.39, 0.7, :down => :top_turn
  0.41, 0.7, :down => none
  0.61, 0.9, :down => none
}

test "a turn at the top is off the lip only where the face is about to fall" {
  (depth, turn) = each((2.8, Turn.off_the_lip), (3.0, Turn.top_turn), (6.0, Turn.top_turn))
  var ride = riding_at(106.0, 0.95, true)
  ride.steer(:down, wave_with_edge(depth))
  expect ride.turns == [ScoredTurn { turn, gap: 5 }]
}

test "a cutback needs 4 m since the last, going either way" {
  (run, count) = each((3.9, 0), (4.0, 1), (-4.0, 0))
  right = Ride { ..Ride.new(110.0 - run, true), x: 110.0, pace: 7.0 }
  left = Ride { ..Ride.new(110.0 + run, false), x: 110.0, pace: 7.0 }
  expect turns_after(right, [:left]).size == count and turns_after(left, [:right]).size == count
}

test "nothing scores before any of the wave has broken" {
  var ride = riding_at(106.0, 0.2, false)
  ride.steer(each(:up, :left), Wave.new(1.6))
  expect ride.turns.is_empty()
}

test "a ride's score adds up its turns" {
  var ride = riding_at(106.0, 0.2, false)
  ride.steer(:up, wave_with_edge())
  ride.steer(:left, wave_with_edge())
  _ = ride.come_back(1.0, wave_with_edge())
  expect ride.score() == 24 + 80
}

test "every turn of a long ride counts in full, whatever its kind and however often it's made" {
  turns: List<ScoredTurn> = [
    ScoredTurn { turn: :bottom_turn, gap: 5 },
    ScoredTurn { turn: :top_turn, gap: 25 },
    ScoredTurn { turn: :off_the_lip, gap: 1 },
    ScoredTurn { turn: :cutback, gap: 0 },
    ScoredTurn { turn: :top_turn, gap: 12 },
  ]

  laps = each(0, 1, 100)
  ride = Ride { ..Ride.new(0.0, true), turns: List.filled_by(5 * laps, i => turns[i % 5]) }
  expect ride.score() == laps * (24 + 0 + 76 + 100 + 26)
}

test "holding a key or wiggling the board earns one turn at most" {
  expect turns_after(riding_at(106.0, 0.2, false), [:up, :up, :down, :up, :down, :up]).size == 1
  expect turns_after(riding_at(106.0, 0.5, true), [:left, :left, :left]).size == 1
  expect turns_after(riding_at(106.0, 0.5, true), [:left, :left, :right, :left, :right]).is_empty()
  expect turns_after(riding_at(106.0, 0.5, true), [:left, :right, :left]).is_empty()
  expect turns_after(riding_at(106.0, 0.5, true), [:down, :up]).is_empty()
}

test "nothing scores in white water, or without pace" {
  expect turns_after(riding_at(98.0, 0.2, false), [:up, :left]).is_empty()
  expect turns_after(Ride { ..riding_at(106.0, 0.2, false), pace: 3.0 }, [:up, :left]).is_empty()
}

test "a second of white water is a wipeout, and a moment of it isn't" {
  var deep = riding_at(80.0, 0.5, false), shallow = riding_at(98.0, 0.5, false)
  expect not deep.can_kick_out(wave_with_edge())
  expect run(edit deep, wave_with_edge(), pumps: true) == some(:wiped_out)
  expect run(edit shallow, wave_with_edge(), pumps: true) is none and shallow.balance == 1.0
}

test "a climb through white water can stop the board dead, and a drop gets it going again" {
  on = wave_with_edge()
  var ride = Ride { ..riding_at(50.0, 0.2, true), pace: 2.0 }
  for _ in 0..15 { expect ride.advance(on) is none }
  expect ride.pace == 0.0

  ride.steer(:down, on)
  for _ in 0..5 { expect ride.advance(on) is none }
  expect ride.pace > 0.5
}

test "a wipeout takes 25 ticks of white water" {
  on = wave_with_edge()
  var ride = riding_at(50.0, 0.5, false), ticks = 1
  while ride.advance(on) is none { ticks += 1 }
  expect ticks == 25 and ride.balance == 0.0
}

test "under a falling lip, it's safe to be low but not high" {
  on = wave_with_edge(age: 0)
  var low = riding_at(90.0, 0.3, false), high = riding_at(90.0, 0.95, true)
  expect low.advance(on) is none and low.balance == 1.0 and low.can_kick_out(on)
  expect high.advance(on) is none and high.balance < 1.0
}

test "the board covers ground at its pace" {
  var ride = Ride { ..riding_at(120.0, 0.5, false), pace: each(3.0, 9.0) }
  expect ride.advance(wave_with_edge()) is none
  expect (ride.x - 120.0).is_near(ride.pace / 25.0, 1e-9)
}

test "white water slows a climb more than an open face does" {
  open = Crest { y: 0.0, depth: 2.0, height: 1.5, broken_for: 0.0 }
  foam = Crest { ..open, broken_for: 1.0 }
  expect pace_after(7.0, 0.5, 0.53, foam) < pace_after(7.0, 0.5, 0.53, open) - 0.04
}

test "the drop from the takeoff earns a bottom turn" {
  on = wave_with_edge()
  var ride = Ride.new(103.0, true)
  while ride.lift > 0.3 { expect ride.advance(on) is none }
  ride.steer(:up, on)
  expect ride.turns.map(scored => scored.turn) == [:bottom_turn]
}

test "riding off the left end of the reef completes the ride" {
  var ride = Ride { ..Ride.new(3.0, false), pace: 7.0 }
  expect run(edit ride, Wave.new(1.6), pumps: true) == some(:left_behind) and -1.0 < ride.x <= 0.0
}

test "riding off the end of the reef completes the ride" {
  var ride = riding_at(295.0, 0.5, false)
  expect run(edit ride, wave_with_edge(), pumps: true) == some(:left_behind) and ride.x < 301.0
}

test "a ride that nears the beach is completed before the wave dumps on the sand" {
  seabed = reef.shaped_reef((_, y) => min(2.8, (reef.shore - y) * 0.13))
  var on = Wave.new(1.6), ride = Ride.new(110.0, true)
  while on.crest_at(110.0).y < reef.inshore_limit { on.advance(seabed, 0.0) }

  expect ride.advance(on) == some(:rode_in) and not on.crest_at(110.0).is_broken()
}

// Here the face beside the edge is steep, and the strip across the edge broke a while ago.
test "a turn at the lip scores more right beside the white water than a meter away from it" {
  var water = sea.Sea.new(4)
  for _ in 0..2541 { water.advance() }

  [near, far] = [106.45, 105.45].map(x => {
    var ride = riding_at(x, 0.95, true)
    ride.steer(:down, water.wave(6))
    ride.score()
  }) else panic("there are two rides")

  expect (near, far) == (80, 76)
}

test "a flick of left and right earns nothing, and each press costs 8% of the pace" {
  on = wave_with_edge()
  var ride = ride_worth_200()
  ride.steer(:left, on)
  expect ride.pace.is_near(0.92 * 6.0, 1e-9)

  for _ in 0..2 { expect ride.advance(on) is none }
  pace = ride.pace
  ride.steer(:right, on)
  expect ride.pace.is_near(0.92 * pace, 1e-9)

  for _ in 0..25 { expect ride.advance(on) is none }
  expect ride.score() == 200 and ride.turns == ride_worth_200().turns
  expect ride.seconds_since_turn > 5.0
}

test "a cutback is scored once, as the meter is made, by the gap to the edge then" {
  on = wave_with_edge()
  later = wave_with_edge(edge: 102.0)

  // From this height, one of the ticks ends between 0.9 and 1 m back.
  var ride = Ride { ..ride_worth_200(), lift: 0.1 }
  expect on.gap_to_edge(wave.strip_at(ride.x)) == 9

  ride.steer(:left, on)
  expect ride.score() == 200

  furthest = ride.come_back(0.9, on)
  expect furthest > 110.4 and furthest - ride.x < 1.0 and ride.score() == 200

  expect ride.advance(later) is none and furthest - ride.x >= 1.0
  expect ride.turns.last() == ScoredTurn { turn: :cutback, gap: 6 } and ride.score() == 276
  expect ride.seconds_since_turn == 0.0

  while furthest - ride.x < 3.0 {
    ride.steer(:left, later)
    expect ride.advance(later) is none
  }

  expect ride.score() == 276 and ride.turns.size == 5 and ride.seconds_since_turn > 0.2
}

test "a meter that's made in white water, or on a wave with no edge, never scores" {
  on = wave_with_edge()
  var ride = ride_half_way_back()
  _ = ride.come_back(0.6, each(wave_with_edge(edge: 112.0), Wave.new(1.6)))
  _ = ride.come_back(2.0, on)
  expect ride.turns == ride_worth_200().turns
}

test "it's at the meter that the wave needs an edge, and at the key that the board needs pace" {
  var ride = Ride { ..ride_worth_200(), pace: 3.5, lift: 0.0 }
  ride.steer(:left, Wave.new(1.6))
  _ = ride.come_back(1.0, wave_with_edge())
  expect ride.pace < 3.5 and ride.turns.last() == ScoredTurn { turn: :cutback, gap: 8 }
}

test "a bottom turn scores while the board comes round, and doesn't cancel the cutback" {
  var ride = Ride { ..ride_worth_200(111.0), lift: 0.3 }
  ride.steer(:left, wave_with_edge())
  expect ride.advance(wave_with_edge()) is none

  ride.steer(:up, wave_with_edge())
  expect ride.score() == 218

  _ = ride.come_back(1.0, wave_with_edge(edge: 104.0))
  expect ride.score() == 298
}

// Moves on by a tick, and returns its extra pace.
fn extra_pace_on_tick(edit ride: Ride, on: Wave) -> F64 {
  before = copy ride
  _ = ride.advance(on)
  extra_pace(before, ride, on)
}

// Reverses, and rides on to the last tick before the meter is made.
fn Ride.reverse(edit self, on: Wave) {
  @steer(reversing_arrow(self), on)
  loop {
    var next = copy self
    expect next.advance(on) is none
    if not next.is_coming_round() { return }
    expect extra_pace_on_tick(edit self, on) == 0.0
  }
}

// At 6 m/s, and placed so that a cutback makes its meter `gap` m ahead of an edge at x = 100.
fn ride_for_cutback(gap: Int, lift: F64 = 0.9, is_climbing: Bool = false) -> Ride {
  Ride { ..riding_at(101.6 + F64(gap), lift, is_climbing), pace: 6.0 }
}

test "a cutback within 5 m of the edge gives 1 m/s as the meter is made, and no more after that" {
  (gap, points, extra) = each((3, 88, 1.0), (5, 80, 1.0), (6, 76, 0.0))
  on = wave_with_edge()
  var ride = ride_for_cutback(gap), pressed = copy ride
  pressed.steer(:left, on)
  expect pressed.pace.is_near(5.52, 1e-9)

  ride.reverse(on)

  // This is the same face, with its edge far away.
  var far = copy ride
  expect far.advance(wave_with_edge(edge: 80.0)) is none
  expect extra_pace_on_tick(edit ride, on) == extra and ride.score() == points
  expect ride.pace.is_near(far.pace + extra, 1e-9) and (ride.x, ride.lift) == (far.x, far.lift)

  for _ in 0..10 { expect extra_pace_on_tick(edit ride, on) == 0.0 }
}

test "a cutback behind the edge rebounds under a falling lip, and not in white water" {
  (age, points, extra) = each((0, 92, 1.0), (30, 0, 0.0))
  var ride = Ride { ..riding_at(98.6, 0.6, false), pace: 6.0 }
  ride.reverse(wave_with_edge(age: 0))
  expect extra_pace_on_tick(edit ride, wave_with_edge(age: age)) == extra
  expect ride.score() == points and not ride.is_coming_round() and 0.0 < ride.lift < 0.35
}

test "beside the edge, a reversal that's taken back gives no pace, and each press costs 8%" {
  on = wave_with_edge()
  var ride = ride_for_cutback(3), furthest = ride.x
  ride.steer(:left, on)
  expect ride.pace.is_near(0.92 * 6.0, 1e-9)

  while furthest - ride.x < 0.5 {
    expect extra_pace_on_tick(edit ride, on) == 0.0
    furthest = max(furthest, ride.x)
  }

  pace = ride.pace
  ride.steer(:right, on)
  expect ride.pace.is_near(0.92 * pace, 1e-9)

  for _ in 0..25 { expect extra_pace_on_tick(edit ride, on) == 0.0 }
  expect ride.turns.is_empty() and not ride.is_coming_round()
}

test "beside the edge, a reversal that's too slow to score gives no pace" {
  on = wave_with_edge()
  var ride = Ride { ..ride_for_cutback(3), pace: 3.0 }
  ride.reverse(on)
  expect extra_pace_on_tick(edit ride, on) == 0.0 and ride.turns.is_empty()
}

test "cutbacks to the left and to the right on one ride each rebound" {
  (first, second) = (wave_with_edge(), wave_with_edge(edge: 94.0))
  var ride = ride_for_cutback(4)
  ride.reverse(first)
  expect extra_pace_on_tick(edit ride, first) == 1.0 and ride.score() == 84

  // A short climb leaves room to be dropping for the second.
  ride.steer(:up, second)
  for _ in 0..10 { expect extra_pace_on_tick(edit ride, second) == 0.0 }
  ride.steer(:down, second)
  while ride.x > 98.6 { expect extra_pace_on_tick(edit ride, second) == 0.0 }

  ride.reverse(second)
  expect extra_pace_on_tick(edit ride, second) == 1.0 and ride.score() == 84 + 84
  expect ride.is_going_right and ride.lift > 0.0
}

test "no other turn rebounds, even right at the edge" {
  (lift, arrow, points) = each((0.7, Arrow.down, 50), (0.9, Arrow.down, 80), (0.2, Arrow.up, 30))
  on = wave_with_edge()
  var ride = riding_at(101.0, lift, is_climbing: arrow == :down)
  ride.steer(arrow, on)
  expect ride.score() == points and ride.pace == 7.0

  for _ in 0..10 { expect extra_pace_on_tick(edit ride, on) == 0.0 }
}

test "a climb still costs pace, so a rebound's waits for the board to drop or reach the lip" {
  on = wave_with_edge()
  var ride = ride_for_cutback(3, lift: 0.2, is_climbing: true)
  ride.reverse(on)
  drops = each(true, false)
  loop {
    before = copy ride
    extra = extra_pace_on_tick(edit ride, on)
    expect ride.score() == 88
    if ride.lift <= before.lift {
      expect extra == 1.0 and (ride.lift < before.lift) == drops
      break
    }

    expect extra == 0.0 and ride.pace < before.pace
    if drops and ride.lift < 0.6 { ride.steer(:down, on) }
  }

  for _ in 0..5 { expect extra_pace_on_tick(edit ride, on) == 0.0 }
}

test "two rebounds on one climb give 1 m/s each when it ends" {
  (first, second) = (wave_with_edge(), wave_with_edge(edge: 96.0))
  var ride = Ride { ..ride_for_cutback(3, lift: 0.0, is_climbing: true), pace: 9.0 }
  ride.reverse(first)
  expect extra_pace_on_tick(edit ride, first) == 0.0 and ride.score() == 88

  while ride.x > 100.6 { expect extra_pace_on_tick(edit ride, second) == 0.0 }

  // The board is put back down the face, so that the climb lasts.
  ride.lift = 0.2
  ride.reverse(second)
  while ride.lift < 1.0 { expect extra_pace_on_tick(edit ride, second) == 0.0 }
  expect ride.turns.size == 2 and extra_pace_on_tick(edit ride, second) == 2.0
}

test "a rebound comes in time to save a board that would have stalled" {
  (x, ending) = each((101.0, none), (106.0, none), (107.0, some(Ending.left_behind)))
  var ride = ride_stalling(x, 0.99)
  expect ride.advance(wave_with_edge()) == ending and ride.score() > 200
}
