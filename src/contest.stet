// The rival, and the rules of priority, which settle who may catch each wave.
import ./competitor { Action, Competitor, Side, caught }
import ./sea { Sea }
import ./tactics { Skill, Tactics }

// The holder calls a wave by paddling in with its crest this many meters behind them, or less.
// `call_being_made` spells the number out, so that a slip here fails a proof.
const calling_distance = 12.0

pub type Contest {
  pub readonly rival: Competitor,
  pub readonly tactics: Tactics,
  // Who has priority.
  pub readonly holder: Side = :rival,
  // The number of the wave on which the holder's call stands.
  pub readonly called: Int? = none,
}

pub fn Contest.new(skill: Skill, seed: Int, sea: Sea) -> Contest {
  Contest { rival: Competitor.new(:rival, sea), tactics: Tactics.new(skill, seed) }
}

// Whether this surfer's next wave is one that the other has caught or called.
fn is_shut_out(surfer: Competitor, other: Competitor, others_call: Int?, sea: Sea) -> Bool {
  surfer.next_wave(sea) is some(number) and (other.waves.has(number) or others_call == some(number))
}

pub fn Contest.shuts_out(self, side: Side, player: Competitor, sea: Sea) -> Bool {
  others_call = if @holder == side { none } else { @called }
  match side {
    :player => is_shut_out(player, @rival, others_call, sea)
    :rival => is_shut_out(@rival, player, others_call, sea)
  }
}

// Each surfer moves as they would alone, except that they can't catch a wave after the horn, or one
// that's been caught by the other or called by the holder. A catch by the holder counts at once.
spec fn is_fair_tick(
  holder_was: Competitor,
  holder: Competitor,
  other_was: Competitor,
  other: Competitor,
  called: Int?,
  sea: Sea,
  is_in_time: Bool,
) -> Bool {
  is_holder_barred = holder_was.next_wave(sea) is some(number) and other_was.waves.has(number)
  is_other_barred = other_was.next_wave(sea) is some(number)
    and (holder.waves.has(number) or called == some(number))
  identical(holder, holder_was.after_advance(sea, is_in_time and not is_holder_barred))
    and identical(other, other_was.after_advance(sea, is_in_time and not is_other_barred))
}

// The holder has caught a wave, or let one that they called pass, or is still out as the other's
// tow ends.
spec fn is_handed_over(
  holder_was: Competitor,
  holder: Competitor,
  other_was: Competitor,
  other: Competitor,
  called: Int?,
  sea: Sea,
) -> Bool {
  caught(holder_was, holder) is not none
    or (called is some(number)
      and holder.surfer is :paddling(paddler)
      and sea.wave(number).crest_at(paddler.x).y > paddler.y)
    or (other_was.surfer is :towed(_)
      and other.surfer is :paddling(_)
      and holder.surfer is :riding(_, _) | :towed(_))
}

// The holder is paddling towards the beach, with their next wave unbroken, uncaught and within 12
// m.
spec fn Contest.call_being_made(self, player: Competitor, sea: Sea) -> Int? {
  holder = if @holder is :player { player } else { @rival }
  :paddling(paddler) = holder.surfer else return none
  number = try sea.next_wave_at(paddler.x, paddler.y)
  crest = sea.wave(number).crest_at(paddler.x)
  is_call = paddler.facing is :down
    and paddler.stroke_left > 0.0
    and not crest.is_broken()
    and not (player.waves.has(number) or @rival.waves.has(number))
    and paddler.y - crest.y <= 12.0
  if is_call { number } else { none }
}

// Moves both surfers on by a tick, on a sea that has just done so.
pub fn Contest.advance(edit self, edit player: Competitor, sea: Sea, is_in_time: Bool) {
  claim if old @holder is :player {
    is_fair_tick(old player, player, old @rival, @rival, old @called, sea, is_in_time)
      and (@holder is :rival)
        == is_handed_over(old player, player, old @rival, @rival, old @called, sea)
  } else {
    is_fair_tick(old @rival, @rival, old player, player, old @called, sea, is_in_time)
      and (@holder is :player)
        == is_handed_over(old @rival, @rival, old player, player, old @called, sea)
  }

  // A call stands until priority changes hands.
  claim if @holder == old @holder and old @called is not none {
    @called == old @called
  } else {
    @called == @call_being_made(player, sea)
  }

  changes_hands = match @holder {
    :player => advance_both(edit player, edit @rival, @called, sea, is_in_time)
    :rival => advance_both(edit @rival, edit player, @called, sea, is_in_time)
  }

  if changes_hands {
    (@holder, @called) = (if @holder is :player { :rival } else { :player }, none)
  }

  @note_call(player, sea)
}

// The holder goes first, and so gets a wave that both would catch. Returns whether priority changes
// hands.
fn advance_both(
  edit holder: Competitor,
  edit other: Competitor,
  called: Int?,
  sea: Sea,
  is_in_time: Bool,
) -> Bool {
  (was_riding, was_towed) = (holder.is_riding(), other.surfer is :towed(_))
  holder.advance(sea, may_catch: is_in_time and not is_shut_out(holder, other, none, sea))
  other.advance(sea, may_catch: is_in_time and not is_shut_out(other, holder, called, sea))

  if holder.surfer is :paddling(paddler) {
    return called is some(number) and sea.wave(number).crest_at(paddler.x).y > paddler.y
  }

  has_caught = holder.is_riding() and not was_riding
  has_caught or (was_towed and other.surfer is :paddling(_))
}

// This follows every tick and every key, so a call stands from the moment that it can be seen.
pub fn Contest.note_call(edit self, player: Competitor, sea: Sea) {
  claim identical(self, Contest { ..old self, called: @called })
  claim @called == (old @called else @call_being_made(player, sea))

  if @called is not none { return }
  @called = match @holder {
    :player => wave_being_called(player, @rival, sea)
    :rival => wave_being_called(@rival, player, sea)
  }
}

fn wave_being_called(holder: Competitor, other: Competitor, sea: Sea) -> Int? {
  :paddling(paddler) = holder.surfer else return none
  if not paddler.is_paddling() or paddler.facing is not :down { return none }

  number = try holder.next_wave(sea)
  crest = sea.wave(number).crest_at(paddler.x)
  if crest.is_broken() or holder.waves.has(number) or other.waves.has(number) { return none }
  if paddler.y - crest.y <= calling_distance { number } else { none }
}

// Between ticks, the rival may press a key. It doesn't paddle for a wave that it can't have.
pub fn Contest.let_rival_act(edit self, player: Competitor, sea: Sea) {
  claim identical(@rival, old @rival)
    or (@tactics.choose(old @rival.surfer, sea) is some(action)
      and identical(@rival, (old @rival).after_act(action, sea)))
  claim @holder == old @holder
  claim identical(self, old self) or @called == (old @called else @call_being_made(player, sea))

  if @shuts_out(:rival, player, sea) { return }
  if @tactics.choose(@rival.surfer, sea) is some(action) { @apply(action, player, sea) }
}

// Presses one of the rival's keys. It stands apart so that tests can choose the key themselves.
fn Contest.apply(edit self, action: Action, player: Competitor, sea: Sea) {
  @rival.act(action, sea)
  @note_call(player, sea)
}

// Claims can't make a call that edits, so they call these, which return the edited copy.
pub fn Contest.after_advance(
  take self,
  take player: Competitor,
  sea: Sea,
  is_in_time: Bool,
) -> (Contest, Competitor) {
  @advance(edit player, sea, is_in_time)
  (self, player)
}

pub fn Contest.after_note_call(take self, player: Competitor, sea: Sea) -> Contest {
  @note_call(player, sea)
  self
}

pub fn Contest.after_let_rival_act(take self, player: Competitor, sea: Sea) -> Contest {
  @let_rival_act(player, sea)
  self
}
