// One line of advice for each moment, so that the game teaches itself.
import ./competitor { Surfer }
import ./heat { Heat }
import ./paddler { Paddler, catchable_steepness, farthest_in }
import ./reef
import ./ride { Ride }
import ./sea { Sea }
import ./wave { Wave }

pub table Advice     | words: Str                                        | is_urgent: Bool {
  wait               | "Good spot. Wait for the wave to come close."     | false
  lull               | "A lull. The next set isn't in sight yet."        | false
  move_in            | "Too deep here for the next wave. Paddle in ↓, or let it pass." | false
  breaks_outside     | "The next wave will break outside you. Paddle out ↑." | false
  barely_deep_enough | "Barely deep enough for this wave. Paddle out ↑." | false
  move_left          | "Too deep on this side for the next wave. Paddle towards the peak ←." | false
  move_right         | "Too deep on this side for the next wave. Paddle towards the peak →." | false
  paddle             | "PADDLE! Hold ↓"                                  | true
  rivals_wave        | "This wave is the rival's. Let it pass."          | false
  time_up            | "Time's up. The rival is finishing its ride."     | false
  pump               | "Pump for pace: ↑ when you're low on the face, ↓ when you're high." | false
  race               | "The section ahead is about to fall. Race it!"    | true
  cut_back           | "Too far ahead. Cut back towards the break."      | false
  turn_out           | "Turn again, away from the break!"                | true
  hang_on            | "White water! Get back to the open face."         | true
  closing_out        | "CLOSING OUT! Space to kick out and keep your points." | true
  bank_ride          | "The lip is falling! Space keeps your points."    | true
  rest               | "The jet ski is taking you back to the lineup."   | false
}

// It's time to paddle when the crest is this many of its own heights away, up to a limit in meters.
// A small wave stands up in shallow water, where it's hardly faster than the board, so from further
// off it would break before it had caught up.
const paddling_heights = 8.0
const longest_paddle = 12.0

// How much shallower the water gets while the surfer paddles for a wave.
const depth_lost_paddling = 0.45

// A wave is closing out if it's steeper than this for so many meters on both sides of the surfer.
// Steepness reaches 1 as a wave breaks.
const closeout_steepness = 0.86
const closeout_reach = 30.0

// The section ahead is judged this many meters on, and is about to fall if it's this steep.
const look_ahead = 10.0
const falling_steepness = 0.88

// Heading back to the break, a surfer should turn again with fewer meters than this to go.
const turn_out_gap = 11

// A longer lead than this, in meters, can be spent on a cutback, if the face ahead has eased to
// this share of its steepness here.
const longest_useful_lead = 13
const easing_share = 0.9

// A cutback needs a face between these in steepness. A wall will soon fall, and a shoulder is
// fading into the channel.
const wall_steepness = 0.74
const shoulder_steepness = 0.42

pub fn advice(heat: Heat) -> Advice {
  // Another reversal would throw away a cutback, so only a broken wave is a reason to ask for one.
  claim if heat.player.surfer is :riding(number, ride)
      and ride.is_coming_round()
      and not heat.sea.wave(number).crest_at(ride.x).is_broken() {
    result is not :cut_back | :turn_out
  }

  // A wave is said to be the rival's just when the rival has caught it or called it.
  claim (result is :rivals_wave)
    == (heat.contest is some(contest)
      and heat.ticks_left > 0
      and heat.player.next_wave(heat.sea) is some(number)
      and (contest.rival.waves.has(number)
        or (contest.holder is :rival and contest.called == some(number))))

  // A rival can't make a wave close out, or hide that it is.
  claim (result is :closing_out) == (advice_for(heat.player.surfer, heat.sea) is :closing_out)

  // The lip is said to be falling only where it is, on a ride that has points to keep.
  claim if result is :bank_ride {
    heat.player.surfer is :riding(number, ride)
      and ride.score() > 0
      and heat.sea.wave(number).crest_at(ride.x).is_broken()
      and not heat.sea.wave(number).crest_at(ride.x).is_white_water()
  }

  if heat.contest is some(contest) and heat.player.surfer is :paddling(_) {
    if heat.ticks_left == 0 { return :time_up }
    if contest.shuts_out(:player, heat.player, heat.sea) { return :rivals_wave }
  }

  advice_for(heat.player.surfer, heat.sea, plays_safe: should_play_safe(heat))
}

// A rival may leave the player only waves that outrun them. So after a wipeout, and until two rides
// have scored, it's better to get out from under a falling lip than to race it.
fn should_play_safe(heat: Heat) -> Bool {
  heat.contest is not none and heat.player.has_wiped_out and heat.player.card.second_best == 0
}

// The advice for a surfer who is free to take any wave.
pub fn advice_for(surfer: Surfer, sea: Sea, plays_safe: Bool = false) -> Advice {
  match surfer {
    :paddling(paddler) => paddling_advice(paddler, sea)
    :riding(number, ride) => riding_advice(ride, sea.wave(number), sea.seabed.peak.0, plays_safe)
    :towed(_) => :rest
  }
}

fn paddling_advice(paddler: Paddler, sea: Sea) -> Advice {
  next = sea.wave(sea.next_wave_at(paddler.x, paddler.y) else return :lull)
  crest = next.crest_at(paddler.x)
  depth = sea.depth(paddler.x, paddler.y)
  if crest.is_broken() { return :breaks_outside }

  // In a channel, the water is too deep however far in the surfer goes.
  catching_depth = next.depth_at_steepness(catchable_steepness)
  if sea.depth(paddler.x, farthest_in) > catching_depth {
    return if paddler.x > sea.seabed.peak.0 { :move_left } else { :move_right }
  }

  if depth > catching_depth + depth_lost_paddling { return :move_in }
  if paddler.y - crest.y < paddling_distance(next) { return :paddle }
  if has_shallows(next.breaking_depth(), sea, paddler.x, crest.y, paddler.y) {
    return :breaks_outside
  }

  if depth < next.breaking_depth() + depth_lost_paddling { :barely_deep_enough } else { :wait }
}

fn paddling_distance(next: Wave) -> F64 { min(paddling_heights * next.swell, longest_paddle) }

// Whether the water is as shallow as `depth` at either of these places, or anywhere between them.
// The seabed is straight from one row of soundings to the next, so those are all that need a look.
fn has_shallows(depth: F64, sea: Sea, x: F64, from_y: F64, to_y: F64) -> Bool {
  var y = from_y
  while y < to_y {
    if sea.depth(x, y) <= depth { return true }
    y = ((y / reef.spacing).floor() + 1.0) * reef.spacing
  }

  sea.depth(x, to_y) <= depth
}

// The most pressing advice comes first.
fn riding_advice(ride: Ride, on: Wave, peak_x: F64, plays_safe: Bool = false) -> Advice {
  if not ride.can_kick_out(on) { return :hang_on }
  if is_closing_out(on, ride.x) { return :closing_out }

  crest = on.crest_at(ride.x)
  is_lip_falling = crest.is_broken()
  if plays_safe and is_lip_falling and ride.score() > 0 { return :bank_ride }

  gap = on.gap_to_edge(wave.strip_at(ride.x)) else return :pump
  is_heading_out = ride.is_going_right == (ride.x >= peak_x)
  if not is_heading_out {
    if is_lip_falling { return :turn_out }
    return if gap < turn_out_gap and not ride.is_coming_round() { :turn_out } else { :pump }
  }

  ahead = on.crest_at(ride.x + look_ahead * ride.direction()).steepness()
  if ahead > falling_steepness { return :race }
  if ride.is_coming_round() { return :pump }
  if has_lead_to_spend(gap, crest.steepness(), ahead) { :cut_back } else { :pump }
}

fn is_closing_out(on: Wave, x: F64) -> Bool {
  nearby = on.strips[wave.strip_at(x - closeout_reach)..wave.strip_at(x + closeout_reach) + 1]
  nearby.all(crest => crest.steepness() > closeout_steepness)
}

// A lead is worth keeping if the face is steep here or ahead, and out in the channel it's too late.
fn has_lead_to_spend(gap: Size, steepness_here: F64, steepness_ahead: F64) -> Bool {
  gap > longest_useful_lead
    and steepness_ahead < easing_share * steepness_here
    and shoulder_steepness < steepness_here < wall_steepness
}
