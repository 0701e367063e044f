import ./competitor {
  with_finished_ride, with_earlier_wipeout, competitor_with_scores, with_surfer,
}
import ./follower { perform, pumping_arrow }
import ./heat { Heat, advance_without_tactics, with_contest, with_player }
import ./paddler { Paddler }
import ./ride { Ending, ride_about_to_cut_back }
import ./wave { Crest }

// With these helpers the rival presses only the keys that the test does. On reef 1, wave 2 is steep
// from y = 65 until it breaks at 82 beside the peak, and from 106 to 123 further along the arm.
const test_wave = 2

pub fn contest_of(heat: Heat) -> Contest { heat.contest else panic("there's no rival") }

fn holder(heat: Heat) -> Side { contest_of(heat).holder }

fn surfer(heat: Heat, side: Side) -> Competitor {
  if side is :player { heat.player } else { contest_of(heat).rival }
}

fn set_surfer(edit heat: Heat, take competitor: Competitor) {
  heat = match competitor.side {
    :player => with_player(heat, competitor)
    :rival => with_contest(heat, Contest { ..contest_of(heat), rival: competitor })
  }
}

pub fn with_both_scores(take heat: Heat, mine: [Size], rivals: [Size]) -> Heat {
  set_surfer(edit heat, competitor_with_scores(surfer(heat, :player), mine))
  set_surfer(edit heat, competitor_with_scores(surfer(heat, :rival), rivals))
  heat
}

pub fn with_rival_finished(take heat: Heat, ending: Ending, score: Size) -> Heat {
  set_surfer(edit heat, with_finished_ride(surfer(heat, :rival), ending, score, heat.sea))
  heat
}

// The club surfer joins a heat in which I'm riding, and it's as if I had wiped out before.
pub fn against_rival_after_wipeout(take heat: Heat) -> Heat {
  set_surfer(edit heat, with_earlier_wipeout(heat.player))
  contest = Contest.new(:club, 0, heat.sea)
  with_contest(heat, contest)
}

pub fn act(edit heat: Heat, side: Side, action: Action) {
  if side is :player { return perform(edit heat, action) }

  var contest = contest_of(heat)
  contest.apply(action, heat.player, heat.sea)
  heat = with_contest(heat, contest)
}

fn wait(edit heat: Heat, ticks: Int) {
  for _ in 0..ticks { advance_without_tactics(edit heat) }
}

fn crest(heat: Heat, along: F64, number: Int = test_wave) -> Crest {
  heat.sea.wave(number).crest_at(heat.sea.seabed.peak.0 + along)
}

// A heat in which the test wave has just reached `y`, beside the peak.
pub fn heat_with_crest_at(y: F64, holder: Side) -> Heat {
  var heat = Heat.new(1, :club)
  while not heat.sea.waves.has(test_wave) or crest(heat, 5.0).y < y { wait(edit heat, 1) }
  with_contest(heat, Contest { ..contest_of(heat), holder })
}

// Puts a surfer `along` meters right of the peak, and `ahead` meters in front of a crest.
pub fn put(
  edit heat: Heat,
  side: Side,
  along: F64,
  ahead: F64,
  y_speed: F64 = 0.0,
  number: Int = test_wave,
) {
  (x, y) = (heat.sea.seabed.peak.0 + along, crest(heat, along, number).y + ahead)
  set_surfer(edit heat, with_surfer(surfer(heat, side), :paddling(Paddler { x, y, y_speed })))
}

// Waits for a wave to stand up, and has the surfer coast into it.
pub fn catch_wave(edit heat: Heat, side: Side, number: Int = test_wave) {
  along = side.lineup_offset.0
  while crest(heat, along, number).steepness() < 0.75 { wait(edit heat, 1) }
  put(edit heat, side, along, ahead: 3.0, y_speed: 3.7, number: number)
  wait(edit heat, 1)
  expect surfer(heat, side).is_riding()
}

// The rival keeps its feet, by pumping.
fn wait_while_rival_rides(edit heat: Heat, is_done: fn(Heat) -> Bool) {
  while not is_done(heat) {
    :riding(_, ride) = surfer(heat, :rival).surfer else panic("the rival's ride ended early")
    if pumping_arrow(ride, :short) is some(arrow) { act(edit heat, :rival, :press(arrow)) }
    wait(edit heat, 1)
  }
}

// I had priority and sat still while the rival caught a wave, and have just caught the next.
fn heat_with_both_riding() -> Heat {
  var heat = heat_with_crest_at(0.0, holder: :player)
  catch_wave(edit heat, :rival, number: test_wave - 1)
  wait_while_rival_rides(edit heat, now => crest(now, 5.0).steepness() >= 0.75)
  expect holder(heat) == :player

  catch_wave(edit heat, :player)
  expect holder(heat) == :rival
  heat
}

// We're both riding, and the next tick makes the rival's cutback, 3 m ahead of the edge.
pub fn heat_with_rival_about_to_rebound() -> Heat {
  var heat = heat_with_both_riding()
  later = heat.sea.after_advance()
  ride = ride_about_to_cut_back(3, later.wave(test_wave - 1), is_climbing: false)
  set_surfer(edit heat, with_surfer(surfer(heat, :rival), :riding(test_wave - 1, ride)))
  heat
}
