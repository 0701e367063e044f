// The rival, and the rules of priority, which settle who may catch each wave.
import ./competitor { Action, Competitor, Side }
import ./sea { Sea }
import ./tactics { Skill, Tactics }

// The holder calls a wave by paddling in with its crest this many meters behind them, or less.
const calling_distance = 12.0

pub type Contest {
  pub readonly rival: Competitor,
  pub readonly tactics: Tactics,
  // Who has priority.
  pub readonly holder: Side = :rival,
  // The number of the wave on which the holder's call stands.
  pub readonly called: Int? = none,
}

pub fn Contest.new(skill: Skill, seed: Int, sea: Sea) -> Contest {
  Contest { rival: Competitor.new(:rival, sea), tactics: Tactics.new(skill, seed) }
}

// Whether this surfer's next wave is one that the other has caught or called.
fn is_shut_out(surfer: Competitor, other: Competitor, others_call: Int?, sea: Sea) -> Bool {
  surfer.next_wave(sea) is some(number) and (other.waves.has(number) or others_call == some(number))
}

pub fn Contest.shuts_out(self, side: Side, player: Competitor, sea: Sea) -> Bool {
  others_call = if @holder == side { none } else { @called }
  match side {
    :player => is_shut_out(player, @rival, others_call, sea)
    :rival => is_shut_out(@rival, player, others_call, sea)
  }
}

// Moves both surfers on by a tick, on a sea that has just done so.
pub fn Contest.advance(edit self, edit player: Competitor, sea: Sea, is_in_time: Bool) {
  changes_hands = match @holder {
    :player => advance_both(edit player, edit @rival, @called, sea, is_in_time)
    :rival => advance_both(edit @rival, edit player, @called, sea, is_in_time)
  }

  if changes_hands {
    (@holder, @called) = (if @holder is :player { :rival } else { :player }, none)
  }

  @note_call(player, sea)
}

// The holder goes first, and so gets a wave that both would catch. Returns whether priority changes
// hands.
fn advance_both(
  edit holder: Competitor,
  edit other: Competitor,
  called: Int?,
  sea: Sea,
  is_in_time: Bool,
) -> Bool {
  (was_riding, was_towed) = (holder.is_riding(), other.surfer is :towed(_))
  holder.advance(sea, may_catch: is_in_time and not is_shut_out(holder, other, none, sea))
  other.advance(sea, may_catch: is_in_time and not is_shut_out(other, holder, called, sea))

  if holder.surfer is :paddling(paddler) {
    return called is some(number) and sea.wave(number).crest_at(paddler.x).y > paddler.y
  }

  has_caught = holder.is_riding() and not was_riding
  has_caught or (was_towed and other.surfer is :paddling(_))
}

// This follows every tick and every key, so a call stands from the moment that it can be seen.
pub fn Contest.note_call(edit self, player: Competitor, sea: Sea) {
  if @called is not none { return }
  @called = match @holder {
    :player => wave_being_called(player, @rival, sea)
    :rival => wave_being_called(@rival, player, sea)
  }
}

fn wave_being_called(holder: Competitor, other: Competitor, sea: Sea) -> Int? {
  :paddling(paddler) = holder.surfer else return none
  if not paddler.is_paddling() or paddler.facing is not :down { return none }

  number = try holder.next_wave(sea)
  crest = sea.wave(number).crest_at(paddler.x)
  if crest.is_broken() or holder.waves.has(number) or other.waves.has(number) { return none }
  if paddler.y - crest.y <= calling_distance { number } else { none }
}

// Between ticks, the rival may press a key. It doesn't paddle for a wave that it can't have.
pub fn Contest.let_rival_act(edit self, player: Competitor, sea: Sea) {
  if @shuts_out(:rival, player, sea) { return }
  if @tactics.choose(@rival.surfer, sea) is some(action) { @apply(action, player, sea) }
}

fn Contest.apply(edit self, action: Action, player: Competitor, sea: Sea) {
  @rival.act(action, sea)
  @note_call(player, sea)
}
