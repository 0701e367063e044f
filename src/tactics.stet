// How the rival chooses its keys. It only reads the game, so it can do just what the player can.
import random
import ./coach
import ./competitor { Action, Surfer }
import ./curves { mix, smooth_ramp }
import ./ride { Ride }
import ./sea { Sea }

// Every rival takes the same advice as the player. A better one looks at it more often, and has a
// shorter reach, which fits more turns into a ride.
pub table Skill | ticks_between_looks: Int | shortest_reach: F64 | longest_reach: F64 {
  novice        | 12                       | 0.34                | 0.42
  club          | 1                        | 0.15                | 0.39
  pro           | 1                        | 0.15                | 0.15
}

pub type Tactics {
  pub readonly skill: Skill,
  // How far from the middle of the face the rival goes before it turns.
  reach: F64,
}

// A rival has good days and bad, but is always in the same form on the same reef. Few of its days
// are middling, so that the club surfer is a match for quick players and slow ones.
pub fn Tactics.new(skill: Skill, seed: Int) -> Tactics {
  var rng = random.stream(seed, 2)
  form = smooth_ramp(0.0, 1.0, rng.float())
  Tactics { skill, reach: mix(skill.longest_reach, skill.shortest_reach, form) }
}

pub fn Tactics.choose(self, surfer: Surfer, sea: Sea) -> Action? {
  if sea.ticks % @skill.ticks_between_looks != 0 { return none }

  advice = coach.advice_for(surfer, sea)
  if surfer is :riding(_, ride) { return @on_wave(ride, advice) }
  match advice {
    :move_in | :paddle => :press(:down)
    :breaks_outside | :barely_deep_enough => :press(:up)
    :move_left => :press(:left)
    :move_right => :press(:right)
    else => none
  }
}

fn Tactics.on_wave(self, ride: Ride, advice: coach.Advice) -> Action? {
  if advice is :closing_out { return :kick_out }
  if advice is :cut_back | :turn_out {
    return :press(if ride.is_going_right { :left } else { :right })
  }

  if ride.lift < 0.5 - @reach { return :press(:up) }
  if ride.lift > 0.5 + @reach { :press(:down) } else { none }
}
