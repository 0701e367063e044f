// One line of advice for each moment, so that the game teaches itself.
import ./competitor { Surfer }
import ./heat { Heat }
import ./paddler { Paddler, catchable_steepness, farthest_in }
import ./reef
import ./ride { Ride }
import ./sea { Sea }
import ./wave { Wave }

pub table Advice | words: Str                                        | is_urgent: Bool {
  wait           | "Good spot. Wait for the wave to come close."     | false
  lull           | "A lull. The next set isn't in sight yet."        | false
  move_in        | "Too deep here for the next wave. Paddle in ↓, or let it pass." | false
  move_out       | "The next wave will break outside you. Paddle out ↑." | false
  move_deeper    | "Barely deep enough for this wave. Paddle out ↑." | false
  move_left      | "Too deep on this side for the next wave. Paddle towards the peak ←." | false
  move_right     | "Too deep on this side for the next wave. Paddle towards the peak →." | false
  paddle         | "PADDLE! Hold ↓"                                  | true
  rivals_wave    | "This wave is the rival's. Let it pass."          | false
  time_up        | "Time's up. The rival is finishing its ride."     | false
  pump           | "Pump for pace: ↑ when you're low on the face, ↓ when you're high." | false
  race           | "The section ahead is about to fall. Race it!"    | true
  cut_back       | "Too far ahead. Cut back towards the break."      | false
  turn_out       | "Turn again, away from the break!"                | true
  hang_on        | "White water! Get back to the open face."         | true
  kick_out       | "CLOSING OUT! Space to kick out and keep your points." | true
  bank_ride      | "The lip is falling! Space keeps your points."    | true
  rest           | "The jet ski is taking you back to the lineup."   | false
}

// It's time to paddle when the crest is this many meters away. A small wave stands up in shallow
// water, where it's hardly faster than the board, so from further off it would break before it had
// caught up.
fn paddling_distance(next: Wave) -> F64 { min(8.0 * next.swell, 12.0) }

// How much shallower the water gets while the surfer paddles for a wave.
const depth_lost_paddling = 0.45

pub fn advice(heat: Heat) -> Advice {
  // Another reversal would throw away a cutback, so only a broken wave is a reason to ask for one.
  claim if heat.player.surfer is :riding(number, ride)
      and ride.is_coming_round()
      and not heat.sea.wave(number).crest_at(ride.x).is_broken() {
    result is not :cut_back | :turn_out
  }

  // A wave is said to be the rival's just when the rival has caught it or called it.
  claim (result is :rivals_wave)
    == (heat.contest is some(contest)
      and heat.ticks_left > 0
      and heat.player.next_wave(heat.sea) is some(number)
      and (contest.rival.waves.has(number)
        or (contest.holder is :rival and contest.called == some(number))))

  // A rival can't make a wave close out, or hide that it is.
  claim (result is :kick_out) == (advice_for(heat.player.surfer, heat.sea) is :kick_out)

  // The lip is said to be falling only where it is, on a ride that has points to keep.
  claim if result is :bank_ride {
    heat.player.surfer is :riding(number, ride)
      and ride.score() > 0
      and heat.sea.wave(number).crest_at(ride.x).is_broken()
      and not heat.sea.wave(number).crest_at(ride.x).is_white_water()
  }

  if heat.contest is some(contest) and heat.player.surfer is :paddling(_) {
    if heat.ticks_left == 0 { return :time_up }
    if contest.shuts_out(:player, heat.player, heat.sea) { return :rivals_wave }
  }

  advice_for(heat.player.surfer, heat.sea, plays_safe: should_play_safe(heat))
}

// A rival may leave the player only waves that outrun them. So after a wipeout, and until two rides
// have scored, it's better to get out from under a falling lip than to race it.
fn should_play_safe(heat: Heat) -> Bool {
  heat.contest is not none and heat.player.has_wiped_out and heat.player.card.second_best == 0
}

// The advice for a surfer who is free to take any wave.
pub fn advice_for(surfer: Surfer, sea: Sea, plays_safe: Bool = false) -> Advice {
  match surfer {
    :paddling(paddler) => paddling_advice(paddler, sea)
    :riding(number, ride) => riding_advice(ride, sea.wave(number), sea.seabed.peak.0, plays_safe)
    :towed(_) => :rest
  }
}

fn paddling_advice(paddler: Paddler, sea: Sea) -> Advice {
  next = sea.wave(sea.next_wave_at(paddler.x, paddler.y) else return :lull)
  crest = next.crest_at(paddler.x)
  depth = sea.depth(paddler.x, paddler.y)
  if crest.is_broken() { return :move_out }

  // In a channel, the water is too deep however far in the surfer goes.
  catching_depth = next.depth_at_steepness(catchable_steepness)
  if sea.depth(paddler.x, farthest_in) > catching_depth {
    return if paddler.x > sea.seabed.peak.0 { :move_left } else { :move_right }
  }

  if depth > catching_depth + depth_lost_paddling { return :move_in }
  if paddler.y - crest.y < paddling_distance(next) { return :paddle }
  if has_shallows(next.breaking_depth(), sea, paddler.x, crest.y, paddler.y) { return :move_out }
  if depth < next.breaking_depth() + depth_lost_paddling { :move_deeper } else { :wait }
}

// Whether the water is as shallow as `depth` at either of these places, or anywhere between them.
// The seabed is straight from one row of soundings to the next, so those are all that need a look.
fn has_shallows(depth: F64, sea: Sea, x: F64, from_y: F64, to_y: F64) -> Bool {
  var y = from_y
  while y < to_y {
    if sea.depth(x, y) <= depth { return true }
    y = ((y / reef.spacing).floor() + 1.0) * reef.spacing
  }

  sea.depth(x, to_y) <= depth
}

fn riding_advice(ride: Ride, on: Wave, peak_x: F64, plays_safe: Bool = false) -> Advice {
  if not ride.can_kick_out(on) { return :hang_on }
  if is_all_steeper(0.86, on, ride.x - 30.0, ride.x + 30.0) { return :kick_out }
  if plays_safe and on.crest_at(ride.x).is_broken() and ride.score() > 0 { return :bank_ride }

  gap = on.gap_to_edge(wave.strip_at(ride.x)) else return :pump
  is_heading_out = ride.is_going_right == (ride.x >= peak_x)
  if not is_heading_out {
    if on.crest_at(ride.x).is_broken() { return :turn_out }
    return if gap < 11 and not ride.is_coming_round() { :turn_out } else { :pump }
  }

  here = on.crest_at(ride.x).steepness()
  ahead = on.crest_at(ride.x + 10.0 * ride.direction()).steepness()
  if ahead > 0.88 { return :race }
  if ride.is_coming_round() { return :pump }

  // A lead is worth keeping if the wall is steep here or ahead, and out in the channel it's too
  // late.
  if gap > 13 and ahead < 0.9 * here and 0.42 < here < 0.74 { :cut_back } else { :pump }
}

fn is_all_steeper(steepness: F64, on: Wave, from_x: F64, to_x: F64) -> Bool {
  on.strips[wave.strip_at(from_x)..wave.strip_at(to_x) + 1].all(
    crest => crest.steepness() > steepness
  )
}
