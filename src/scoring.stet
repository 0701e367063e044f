// What a turn is worth, and how rides add up to a total.

pub table Turn | title: Str    | full_points: Size {
  bottom_turn  | "Bottom turn" | 30
  top_turn     | "Top turn"    | 50
  off_the_lip  | "Off the lip" | 80
  cutback      | "Cutback"     | 100
}

// A turn this many meters from the breaking edge, or more, is worth nothing.
pub const scoring_reach = 25

// What a turn scores when it's `gap` whole meters from the breaking edge.
pub fn Turn.points(self, gap: Size) -> Size {
  claim result <= @full_points
  claim (result == @full_points) == (gap == 0)
  claim (result == 0) == (gap >= scoring_reach)

  if gap >= scoring_reach { 0 } else { @full_points * (scoring_reach - gap) / scoring_reach }
}

// Within reach of the edge, every meter nearer is worth more.
pub proof fn nearer_scores_more(turn: Turn, near: Size, far: Size) {
  require near < far

  claim turn.points(near) >= turn.points(far)
  claim if near < scoring_reach { turn.points(near) > turn.points(far) }
}

// The scores of the completed rides, in the order that they were ridden.
pub type Scorecard {
  pub readonly rides: List<Size> = [],
  pub readonly best: Size = 0,
  pub readonly second_best: Size = 0,
}
  claim are_top_two(@rides, @best, @second_best)

// No ride beats `best`, and at most one beats `second`. Each is the score of a ride of its own, or
// is 0 if there aren't enough rides.
spec fn are_top_two(rides: [Size], best: Int, second: Int) -> Bool {
  best >= second
    and rides.count(ride => ride > best) == 0
    and rides.count(ride => ride > second) <= 1
    and (best == 0 or rides.count(ride => ride >= best) >= 1)
    and (second == 0 or rides.count(ride => ride >= second) >= 2)
}

pub fn Scorecard.new() -> Scorecard {
  claim result.rides.is_empty()

  Scorecard {}
}

pub fn Scorecard.total(self) -> Int {
  claim result == @best + @second_best

  @best + @second_best
}

pub fn Scorecard.add(edit self, ride: Size) {
  claim @rides == old @rides + [ride]

  // Another ride never costs the surfer anything, and helps just when it beats a counted one.
  claim @total() >= (old self).total()
  claim (@total() > (old self).total()) == (ride > old @second_best)

  @rides.push(ride)
  @second_best = max(@second_best, min(@best, ride))
  @best = max(@best, ride)
}

// The higher total wins, and then the higher best ride.
pub fn Scorecard.beats(self, other: Scorecard) -> Bool {
  claim result == wins_with(@best, @second_best, other)

  (@total(), @best) > (other.total(), other.best)
}

// Whether counting these two rides, in either order, would beat `other`.
spec fn wins_with(one: Int, another: Int, other: Scorecard) -> Bool {
  lead = one + another - (other.best + other.second_best)
  lead > 0 or (lead == 0 and max(one, another) > other.best)
}

// The smallest score for one more ride that would beat a card that's now ahead.
pub fn Scorecard.needs(self, leader: Scorecard) -> Int {
  require leader.beats(self)

  to_tie = leader.total() - @best
  if max(@best, to_tie) > leader.best { to_tie } else { to_tie + 1 }
}

pub proof fn needs_is_just_enough(card: Scorecard, leader: Scorecard, ride: Size) {
  require leader.beats(card)

  claim card.after_add(ride).beats(leader) == (ride >= card.needs(leader))
}

// Claims can't make a call that edits, so they call this, which returns the edited copy.
fn Scorecard.after_add(take self, ride: Size) -> Scorecard {
  @add(ride)
  self
}
