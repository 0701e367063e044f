// A wave that has broken from x = 0 to `edge`, and stands steep on the rest. It's never advanced,
// so the edge stays put. Its white water is `age` ticks old. The seabed is sampled every 2 m, so
// `edge` has to be even.
fn wave_with_edge(shoulder_depth: F64 = 2.8, age: Int = 30, edge: F64 = 100.0) -> Wave {
  seabed = reef.shaped_reef((x, _) => if x <= edge { 2.5 } else { shoulder_depth })
  var on = wave.broken_at(edge, 1.6, seabed)
  for _ in 0..age { on.advance(seabed, 0.0) }
  on
}

fn riding_at(x: F64, lift: F64, is_climbing: Bool) -> Ride {
  Ride {
    ..Ride.new(x, true),
    lift,
    pace: 7.0,
    is_climbing,
    swing: 1.0,
    pitch: if is_climbing { 1.0 } else { -1.0 },
    lift_at_last_turn: if is_climbing { 0.0 } else { 1.0 },
    x_at_last_reversal: x - 10.0,
  }
}

// Rides on until the board is first `meters` or more left of the furthest that it gets from here,
// and returns that furthest point.
fn Ride.come_back(edit self, meters: F64, on: Wave) -> F64 {
  var furthest = @x
  while furthest - @x < meters {
    expect @advance(on) is none
    furthest = max(furthest, @x)
  }

  furthest
}

// On an open face, heading right at 6 m/s, 10 m on from the last reversal, with 200 points.
fn ride_worth_200(x: F64 = 110.0) -> Ride {
  turns = List.filled(4, ScoredTurn { turn: :top_turn, gap: 0 })
  Ride { ..riding_at(x, 0.9, false), pace: 6.0, turns, seconds_since_turn: 5.0 }
}

// That ride, with two cutbacks more.
pub fn ride_worth_368(x: F64) -> Ride {
  var ride = ride_worth_200(x)
  ride.turns += List.filled(2, ScoredTurn { turn: :cutback, gap: 4 })
  ride
}

// The ride of 200 points, after a press of ←, once the board has come half a meter back.
pub fn ride_half_way_back() -> Ride {
  var ride = ride_worth_200()
  ride.steer(:left, wave_with_edge())
  _ = ride.come_back(0.5, wave_with_edge())
  ride
}

// That ride, `meters` into a cutback, with so little pace that the next tick ends it.
pub fn ride_stalling(x: F64, meters: F64) -> Ride {
  reversal = Reversal { furthest_x: x + meters, can_score: true }
  Ride { ..ride_worth_200(x), is_going_right: false, swing: -1.0, pace: 1.0, reversal }
}

// A ride with 200 points, whose next tick makes a cutback `gap` m ahead of the edge of `on`.
pub fn ride_about_to_cut_back(gap: Size, on: Wave, is_climbing: Bool) -> Ride {
  last_broken = on.strips.find_last_where(crest => crest.is_broken()) else panic("there's no edge")
  x = F64(last_broken + 1 + gap) + 0.2
  pitch = if is_climbing { 1.0 } else { -1.0 }
  Ride { ..ride_stalling(x, 0.99), pace: 6.0, lift: 0.5, is_climbing, pitch }
}

// The same, but `gap` m behind the edge, and low on the face.
pub fn ride_about_to_cut_back_behind(gap: Size, on: Wave) -> Ride {
  ahead = ride_about_to_cut_back(0, on, is_climbing: false)
  Ride { ..ride_stalling(ahead.x - F64(gap + 1), 0.99), pace: 6.0, lift: 0.3 }
}

// The pace that a tick gave on top of what height and drag account for.
pub fn extra_pace(before: Ride, after: Ride, on: Wave) -> F64 {
  (after.pace - pace_after(before.pace, before.lift, after.lift, on.crest_at(before.x))).round_to(9)
}
