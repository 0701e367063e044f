import ./competitor { with_finished_ride, competitor_with_scores, with_surfer }
import ./follower { pump }
import ./paddler { Paddler }
import ./ride { Ending, Ride, ride_about_to_cut_back }

pub fn current_ride(heat: Heat) -> Ride? {
  if heat.player.surfer is :riding(_, ride) { ride } else { none }
}

pub fn pump_for(edit heat: Heat, ticks: Int) {
  for _ in 0..ticks {
    pump(edit heat, :long)
    heat.advance()
  }
}

// The rival presses no keys in this tick, so that a test can press them.
pub fn advance_without_tactics(edit heat: Heat) { heat.move_on() }

// How far the end of `path` is from the furthest that it went the other way.
pub fn meters_back(path: [F64], is_going_right: Bool) -> F64 {
  along = path.map(x => if is_going_right { x } else { -x })
  along[along.size - 1] - (along.min() else panic("a path has a start"))
}

pub fn with_player(take heat: Heat, take player: Competitor) -> Heat { Heat { ..heat, player } }

pub fn with_contest(take heat: Heat, take contest: Contest?) -> Heat { Heat { ..heat, contest } }

pub fn with_ticks_left(take heat: Heat, ticks_left: Size) -> Heat { Heat { ..heat, ticks_left } }

pub fn paddling_at(take heat: Heat, x: F64, y: F64) -> Heat {
  heat.player = with_surfer(heat.player, :paddling(Paddler { x, y }))
  heat
}

// Puts another ride in the place of the one that's under way.
pub fn with_current_ride(take heat: Heat, take ride: Ride) -> Heat {
  :riding(number, _) = copy heat.player.surfer else panic("no ride is under way")
  heat.player = with_surfer(heat.player, :riding(number, ride))
  heat
}

pub fn with_player_scores(take heat: Heat, rides: [Size]) -> Heat {
  heat.player = competitor_with_scores(heat.player, rides)
  heat
}

pub fn with_player_finished(take heat: Heat, ending: Ending, score: Size) -> Heat {
  heat.player = with_finished_ride(heat.player, ending, score, heat.sea)
  heat
}

// Paddles for every wave that comes near, and back to the lineup after each, until one is caught.
// The surfer starts `along` meters to the right of the lineup.
pub fn heat_with_ride(seed: Int = 1, along: F64 = 0.0) -> Heat {
  var heat = Heat.new(seed)
  (lineup_x, lineup_y) = heat.position()
  heat = paddling_at(heat, lineup_x + along, lineup_y)
  while heat.player.surfer is :paddling(paddler) {
    number = heat.sea.next_wave_at(paddler.x, paddler.y) else panic("no wave is coming")
    if paddler.y - heat.sea.wave(number).crest_at(paddler.x).y < 12.0 {
      heat.press(:down)
    } else if paddler.y > lineup_y {
      heat.press(:up)
    }

    if heat.is_over() { panic("no wave was caught") }
    heat.advance()
  }

  heat
}

// The next tick makes a cutback, `gap` m ahead of the edge, on a ride that has 200 points.
pub fn heat_about_to_cut_back(gap: Size, is_climbing: Bool = false) -> Heat {
  var heat = heat_with_ride()
  pump_for(edit heat, 150)
  :riding(number, _) = copy heat.player.surfer else panic("the ride ended early")
  with_current_ride(
    heat,
    ride_about_to_cut_back(gap, heat.sea.after_advance().wave(number), is_climbing),
  )
}

// Pumps along a wave for a while, and then turns back into its white water until the ride is lost.
pub fn heat_with_wipeout() -> Heat {
  var heat = heat_with_ride()
  pump_for(edit heat, 150)
  heat.press(:left)
  while current_ride(heat) is not none { pump_for(edit heat, 1) }
  heat
}
