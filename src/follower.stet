// A simulated player, who does what the advice says and nothing cleverer. It's no part of the game.
// It isn't in a test file only because slow/misses.stet needs it too, and it shares nothing with
// the rival's tactics, which it's used to judge.
import ./coach { Advice }
import ./competitor { Action, Surfer }
import ./heat { Heat }
import ./paddler { Arrow }
import ./ride { Ride }

// A way to pump, by the heights on the face at which the player turns.
pub table Pumping | low: F64 | high: F64 {
  short           | 0.3      | 0.7
  medium          | 0.25     | 0.75
  long            | 0.2      | 0.8
}

pub fn pumping_arrow(ride: Ride, pumping: Pumping) -> Arrow? {
  if ride.lift < pumping.low { :up } else if ride.lift > pumping.high { :down } else { none }
}

pub fn pump(edit heat: Heat, pumping: Pumping) {
  if heat.player.surfer is :riding(_, ride) and pumping_arrow(ride, pumping) is some(arrow) {
    heat.press(arrow)
  }
}

pub fn reversing_arrow(ride: Ride) -> Arrow {
  if ride.is_going_right { :left } else { :right }
}

fn action_asked_for(advice: Advice, surfer: Surfer) -> Action? {
  match advice {
    :move_in | :paddle => :press(:down)
    :breaks_outside | :barely_deep_enough => :press(:up)
    :move_left => :press(:left)
    :move_right => :press(:right)
    :closing_out | :bank_ride => :kick_out
    :cut_back | :turn_out => {
      :riding(_, ride) = surfer else panic("only a rider is told to turn")
      :press(reversing_arrow(ride))
    }
    :wait | :lull | :rivals_wave | :time_up | :pump | :race | :hang_on | :rest => none
  }
}

// The keys for one look at the screen. On a wave, the player pumps whatever the advice is.
pub fn actions_for(advice: Advice, surfer: Surfer) -> List<Action> {
  var actions = List<Action>()
  if action_asked_for(advice, surfer) is some(action) { actions.push(action) }
  if surfer is :riding(_, ride) and pumping_arrow(ride, :short) is some(arrow) {
    actions.push(:press(arrow))
  }

  actions
}

pub fn perform(edit heat: Heat, action: Action) {
  match action {
    :press(arrow) => heat.press(arrow)
    :kick_out => heat.kick_out()
  }
}

pub fn follow(edit heat: Heat, advice: Advice) {
  for action in actions_for(advice, heat.player.surfer) { perform(edit heat, action) }
}

pub fn follow_advice(edit heat: Heat) { follow(edit heat, coach.advice(heat)) }
