// The surfer on their feet. They travel with the crest, so all that they steer is their place along
// the wave and their height on its face.
import ./curves { ramp }
import ./paddler { Arrow }
import ./reef
import ./scoring { Turn }
import ./timing { tick_seconds }
import ./wave { Crest, Wave }

// Paces are in meters a second.
const takeoff_pace = 3.0
const stalling_pace = 1.8
const pace_to_score = 3.5

// Heights on the face go from 0, in the trough, to 1, at the lip.
const takeoff_lift = 0.9
const low_on_face = 0.35
const high_on_face = 0.6
const at_the_lip = 0.85

// So that wiggling earns nothing, a turn must come after this much of the face, or for a cutback,
// after this many meters along it since the last reversal.
const lift_between_turns = 0.3
const run_before_cutback = 4.0

// A reversal becomes a cutback once the board has come this many meters back.
const cutback_length = 1.0

// The share of its pace that the board keeps through a reversal.
const pace_after_reversal = 0.92

// A cutback that scores this many meters from the edge, or less, is a rebound, and gives this pace.
const rebound_reach = 5
const rebound_pace = 1.0

// How fast the board comes round, in swing or pitch a second.
const swing_rate = 4.5
const pitch_rate = 12.0

// The share of the face that the board crosses in a second, and how much more for each m/s of pace.
const lift_rate = 0.42
const lift_rate_per_pace = 0.05

// Height and drag both act on the square of the pace. A drop down the whole face adds this much to
// it, and so much more for each meter of the wave's height.
const drop_gain = 16.0
const drop_gain_per_meter = 17.0

// The share of a climb's cost that a face at full power pays.
const climb_discount = 0.62

// Drag takes these shares of the squared pace in a second. The first always applies, the second
// grows as the face loses its power, and the third is for a board that has bogged down.
const base_drag = 0.13
const shoulder_drag = 0.1
const bogged_drag = 0.35

// Drag takes at most this share of what a drop pays, so that dropping always gains pace.
const most_drag_on_drop = 0.99

// How many seconds of white water the surfer can stand.
const foam_endurance = 1.0

pub table Ending | is_completed: Bool {
  kicked_out     | true
  left_behind    | true
  rode_in        | true
  wiped_out      | false
}

// `gap` is the whole meters from the breaking edge.
pub data ScoredTurn { turn: Turn, gap: Size }

pub fn ScoredTurn.points(self) -> Size { @turn.points(@gap) }

pub fn ScoredTurn.is_rebound(self) -> Bool {
  claim result == (rebounds_in([self]) == 1)

  @turn is :cutback and @gap <= rebound_reach
}

spec fn rebounds_in(turns: [ScoredTurn]) -> Int {
  turns.count(scored => scored.turn is :cutback and scored.gap <= 5)
}

// The board has been pointed the other way along the wave, and has yet to come a meter back.
data Reversal {
  // The furthest that the board has slid on the old way.
  furthest_x: F64,
  // Whether the key press had all that a cutback needs.
  can_score: Bool,
}

pub type Ride {
  pub readonly x: F64,
  pub readonly lift: F64 = takeoff_lift,
  pub readonly pace: F64 = takeoff_pace,
  // Where the player has pointed the board.
  pub readonly is_going_right: Bool,
  pub readonly is_climbing: Bool = false,
  // Where the board has got to, as it comes round. Both go from -1, for left or down, to 1.
  pub readonly swing: F64 = 0.0,
  pub readonly pitch: F64 = -1.0,
  // From 1 down to 0, which is a wipeout.
  pub readonly balance: F64 = 1.0,
  pub readonly turns: List<ScoredTurn> = [],
  pub readonly seconds_since_turn: F64 = 0.0,
  lift_at_last_turn: F64 = takeoff_lift,
  x_at_last_reversal: F64,
  reversal: Reversal? = none,
  // A climb always costs pace, so a rebound that's made on one is owed its pace until that ends.
  rebounds_owed: Size = 0,
}
  // No ride is owed pace for a rebound that it didn't make.
  claim @rebounds_owed <= rebounds_in(@turns)

pub fn Ride.new(x: F64, is_going_right: Bool) -> Ride {
  claim identical(result.x, x) and result.is_going_right == is_going_right
  claim result.turns.is_empty() and result.reversal is none
  claim result.pace == 3.0 and result.rebounds_owed == 0

  Ride { x, is_going_right, x_at_last_reversal: x }
}

// What these turns are worth: each loses a 25th of its full points for every meter from the edge.
pub spec fn worth(turns: [ScoredTurn]) -> Int {
  turns.sum(scored => scored.turn.full_points * max(25 - scored.gap, 0) / 25)
}

pub fn Ride.score(self) -> Size {
  claim result == worth(@turns)

  @turns.sum(scored => scored.points())
}

pub fn Ride.direction(self) -> F64 {
  if @is_going_right { 1.0 } else { -1.0 }
}

// How hard a face pushes, from 0 on a flat shoulder to 1 beside the break.
pub fn power_of(crest: Crest) -> F64 {
  claim if 0.0 <= crest.steepness() <= 0.85 { result < 0.9 }
  claim if 0.87 <= crest.steepness() <= 10.0 { result > 0.9 }

  ramp(0.5, 0.9, crest.steepness())
}

// Whether the board has yet to come a meter back from its last reversal.
pub fn Ride.is_coming_round(self) -> Bool { @reversal is not none }

pub fn Ride.can_kick_out(self, on: Wave) -> Bool { not on.crest_at(@x).is_white_water() }

// Whether the board already points the way of this arrow.
pub spec fn Ride.is_pointing(self, arrow: Arrow) -> Bool {
  match arrow {
    :up => @is_climbing
    :down => not @is_climbing
    :left => not @is_going_right
    :right => @is_going_right
  }
}

// The turn that this arrow starts, if it's one that can score.
pub spec fn Ride.turn_for(self, arrow: Arrow, crest: Crest) -> Turn? {
  if @is_pointing(arrow) or crest.is_white_water() or not @pace >= 3.5 { return none }
  match arrow {
    :up => if @lift <= 0.35 and @lift_at_last_turn - @lift >= 0.3 { :bottom_turn } else { none }
    :down => if @lift < 0.6 or @lift - @lift_at_last_turn < 0.3 {
      none
    } else if @lift >= 0.85 and power_of(crest) > 0.9 {
      :off_the_lip
    } else {
      :top_turn
    }
    :left | :right => if (@x - @x_at_last_reversal) * @direction() >= 4.0 { :cutback } else { none }
  }
}

// Points the board. A turn up or down the face is scored by the gap to the edge at this instant,
// and a cutback is left to `advance`.
pub fn Ride.steer(edit self, arrow: Arrow, on: Wave) {
  claim @turns == old @turns
    or (@turns.last() is some(added)
      and @turns == old @turns + [added]
      and on.gap_to_edge(wave.strip_at(old @x)) == some(added.gap))

  // Every turn up or down is recorded, provided that the wave has an edge, and nothing else is.
  claim if (old self).turn_for(arrow, on.crest_at(old @x)) is some(turn)
      and turn is not :cutback
      and on.gap_to_edge(wave.strip_at(old @x)) is not none {
    @turns.size == old @turns.size + 1 and @turns[old @turns.size].turn == turn
  } else {
    @turns == old @turns
  }

  // A reversal takes the place of any that's under way, and no other key touches that.
  claim if @is_going_right == old @is_going_right {
    identical(@reversal, old @reversal)
  } else {
    @is_coming_round()
      and @reversal is some(begun)
      and identical(begun.furthest_x, @x)
      and begun.can_score == ((old self).turn_for(arrow, on.crest_at(old @x)) is some(:cutback))
  }

  // The board obeys, and holding a key does nothing more than pressing it.
  claim @is_pointing(arrow)
  claim if (old self).is_pointing(arrow) { identical(self, old self) }

  // The next turn of the same sort is measured from here, even if this one didn't score.
  claim identical(
    @lift_at_last_turn,
    if @is_climbing == old @is_climbing { old @lift_at_last_turn } else { @lift },
  )
  claim identical(
    @x_at_last_reversal,
    if @is_going_right == old @is_going_right { old @x_at_last_reversal } else { @x },
  )

  // Steering alone moves the surfer nowhere and gains them no pace, and turning round costs some.
  claim identical(@x, old @x) and identical(@lift, old @lift) and identical(@balance, old @balance)
  claim @rebounds_owed == old @rebounds_owed
  claim if @is_going_right == old @is_going_right {
    identical(@pace, old @pace)
  } else if 0.0 <= old @pace <= 50.0 {
    @pace <= old @pace and @pace < max(old @pace, 0.1)
  }

  crest = on.crest_at(@x)
  has_control = @pace >= pace_to_score and not crest.is_white_water()
  made = match arrow {
    :up => @start_climb()
    :down => @start_drop(crest)
    :left | :right => return @head(arrow == :right, has_control)
  }

  if has_control and made is some(turn) { @record(turn, on) }
}

// Scores a turn by the gap to the edge from here, if the wave has an edge.
fn Ride.record(edit self, turn: Turn, on: Wave) {
  gap = on.gap_to_edge(wave.strip_at(@x)) else return
  scored = ScoredTurn { turn, gap }
  if scored.is_rebound() { @rebounds_owed += 1 }
  @turns.push(scored)
  @seconds_since_turn = 0.0
}

fn Ride.start_climb(edit self) -> Turn? {
  if @is_climbing { return none }
  dropped = @lift_at_last_turn - @lift
  (@is_climbing, @lift_at_last_turn) = (true, @lift)
  if dropped >= lift_between_turns and @lift <= low_on_face { :bottom_turn } else { none }
}

fn Ride.start_drop(edit self, crest: Crest) -> Turn? {
  if not @is_climbing { return none }
  climbed = @lift - @lift_at_last_turn
  (@is_climbing, @lift_at_last_turn) = (false, @lift)
  if climbed < lift_between_turns or @lift < high_on_face { return none }
  if @lift >= at_the_lip and power_of(crest) > 0.9 { :off_the_lip } else { :top_turn }
}

fn Ride.head(edit self, is_right: Bool, has_control: Bool) {
  if is_right == @is_going_right { return }
  run = (@x - @x_at_last_reversal) * @direction()
  (@is_going_right, @x_at_last_reversal) = (is_right, @x)
  @pace *= pace_after_reversal
  @reversal = Reversal { furthest_x: @x, can_score: has_control and run >= run_before_cutback }
}

// Follows a reversal until the board is a meter back, which is its one chance to score.
fn Ride.come_round(edit self, on: Wave) {
  reversal = copy @reversal else return
  back = (@x - reversal.furthest_x) * @direction()
  if back < 0.0 {
    @reversal = Reversal { ..reversal, furthest_x: @x }
  } else if back >= cutback_length {
    @reversal = none
    if reversal.can_score and not on.crest_at(@x).is_white_water() { @record(:cutback, on) }
  }
}

fn Ride.pay_rebounds(edit self) {
  claim identical(@pace, old @pace + F64(old @rebounds_owed))
  claim if 0.0 <= old @pace <= 100.0 { @pace >= old @pace }
  claim if 0.0 <= old @pace <= 100.0 and old @rebounds_owed == 0 { @pace == old @pace }

  @pace += F64(@rebounds_owed) * rebound_pace
  @rebounds_owed = 0
}

// How far the board has come from `x`, in the way that it's pointing.
spec fn Ride.meters_from(self, x: F64) -> F64 {
  (@x - x) * if @is_going_right { 1.0 } else { -1.0 }
}

// The rebounds that were owed `before`, and those that have been made since.
spec fn Ride.rebounds_due(self, before: Ride) -> Int {
  before.rebounds_owed + rebounds_in(@turns) - rebounds_in(before.turns)
}

// The claims about pace need limits, for the sake of rounding. These are far beyond any real ride.
spec fn is_within_limits(pace: F64, crest: Crest) -> Bool {
  0.0 <= pace <= 50.0 and 0.0 <= crest.height <= 10.0 and 0.01 <= crest.depth <= 10.0
}

// Moves on by a tick, and says if that ends the ride.
pub fn Ride.advance(edit self, on: Wave) -> Ending? {
  // A cutback is recorded on the tick that takes the board a meter back, with its gap to the edge
  // from there, unless that's in white water. Nothing else is.
  claim if old @reversal is some(begun)
      and begun.can_score
      and @meters_from(begun.furthest_x) >= 1.0
      and not on.crest_at(@x).is_white_water()
      and on.gap_to_edge(wave.strip_at(@x)) is some(gap) {
    @turns == old @turns + [ScoredTurn { turn: :cutback, gap }]
  } else {
    @turns == old @turns
  }

  // The meter ends a reversal, whether or not it scored, and only a key starts another. Until then
  // it keeps the furthest place that the board has been.
  claim if old @reversal is some(begun) and not @meters_from(begun.furthest_x) >= 1.0 {
    furthest_x = if @meters_from(begun.furthest_x) < 0.0 { @x } else { begun.furthest_x }
    @is_coming_round()
      and @reversal is some(kept)
      and identical(kept, Reversal { ..begun, furthest_x })
  } else {
    @reversal is none
  }

  // Only the player turns the board.
  claim @is_going_right == old @is_going_right and @is_climbing == old @is_climbing
  claim identical(@lift_at_last_turn, old @lift_at_last_turn)
    and identical(@x_at_last_reversal, old @x_at_last_reversal)

  // Nobody falls on an unbroken face, and nobody gets to keep their points by being in white water.
  claim (result == some(:wiped_out)) == (@balance <= 0.0)
  claim if 0.0 < old @balance <= 1.0 and not on.crest_at(old @x).is_broken() {
    result != some(:wiped_out)
  }

  claim if on.crest_at(old @x).is_white_water() { result is none | some(:wiped_out) }

  // A ride is completed just when the surfer is clear of the break, and is near the beach, out of
  // pace or off the reef.
  claim if result != some(:wiped_out) {
    crest = on.crest_at(old @x)
    if crest.is_white_water() or (crest.is_broken() and @lift > 0.85) {
      result is none
    } else if crest.y >= 245.0 {
      result is some(:rode_in)
    } else if @pace < 1.8 or not 0.0 < @x < 300.0 {
      result is some(:left_behind)
    } else {
      result is none
    }
  }

  // A rebound adds 1 m/s to the pace that height and drag leave, on the first tick that isn't a
  // climb, and is then owed no more. Nothing else adds any.
  claim @rebounds_owed == if @lift > old @lift { @rebounds_due(old self) } else { 0 }
  claim identical(
    @pace,
    if @lift > old @lift {
      pace_after(old @pace, old @lift, @lift, on.crest_at(old @x))
    } else {
      pace_after(old @pace, old @lift, @lift, on.crest_at(old @x)) + F64(@rebounds_due(old self))
    },
  )

  // Any drop of a millionth of the face gains pace, and a climb loses it, even with a rebound. So
  // does a level run without one. White water can all but stop a board, and then there may be none
  // to lose.
  claim if is_within_limits(old @pace, on.crest_at(old @x)) and 0.0 <= old @lift <= 1.0 {
    (if old @lift - @lift >= 1e-6 { @pace > old @pace })
      and (if @lift > old @lift or (@lift == old @lift and @rebounds_due(old self) == 0) {
        @pace < max(old @pace, 0.1)
      })
  }

  crest = on.crest_at(@x)
  @seconds_since_turn += tick_seconds
  @swing_board()
  is_rising = @trade_height_for_pace(crest)
  @x += @swing * @pace * tick_seconds
  @come_round(on)
  if not is_rising { @pay_rebounds() }
  @update_balance(crest)
  @ending(crest)
}

// The board lags behind where the player has pointed it.
fn Ride.swing_board(edit self) {
  @swing = approach(@swing, @direction(), swing_rate)
  @pitch = approach(@pitch, if @is_climbing { 1.0 } else { -1.0 }, pitch_rate)
}

// Moves the board up or down the face. Returns whether it rose.
fn Ride.trade_height_for_pace(edit self, crest: Crest) -> Bool {
  rate = lift_rate + lift_rate_per_pace * @pace
  lift = (@lift + @pitch * rate * tick_seconds).clamp(0.0, 1.0)
  is_rising = lift > @lift
  @pace = pace_after(@pace, @lift, lift, crest)
  @lift = lift
  is_rising
}

// There's room to tuck in under a falling lip, but not up beside it.
fn Ride.is_hit(self, crest: Crest) -> Bool {
  crest.is_white_water() or (crest.is_broken() and @lift > at_the_lip)
}

fn Ride.update_balance(edit self, crest: Crest) {
  @balance = approach(@balance, if @is_hit(crest) { 0.0 } else { 1.0 }, 1.0 / foam_endurance)
}

// A surfer who is being hit has to get clear before the ride can be completed.
fn Ride.ending(self, crest: Crest) -> Ending? {
  if @balance <= 0.0 { return :wiped_out }
  if @is_hit(crest) { return none }
  if crest.y >= reef.inshore_limit { return :rode_in }
  if @pace < stalling_pace or not 0.0 < @x < reef.width { :left_behind } else { none }
}

// This is the pace that comes from height. A drop pays in full, and a climb is cheaper where the
// face is steep, since the water there is rising. So pumping up and down gains pace, but only near
// the break.
fn pace_after(pace: F64, from_lift: F64, to_lift: F64, crest: Crest) -> F64 {
  spec is_covered =
    is_within_limits(pace, crest) and 0.0 <= from_lift <= 1.0 and 0.0 <= to_lift <= 1.0
  claim if is_covered { 0.0 <= result <= 100.0 }
  claim if is_covered and from_lift - to_lift >= 1e-6 { result > pace }
  claim if is_covered and to_lift >= from_lift { result < max(pace, 0.1) }

  power = power_of(crest)
  full_drop = drop_gain + drop_gain_per_meter * crest.height
  share = if to_lift > from_lift { 1.0 - climb_discount * power } else { 1.0 }
  gained = (from_lift - to_lift) * share * full_drop

  // The board bogs down in the trough, along the very top and in white water.
  is_off_face = to_lift == from_lift and (to_lift == 0.0 or to_lift == 1.0)
  is_bogged = is_off_face or crest.is_white_water()
  drag = base_drag + shoulder_drag * (1.0 - power) + if is_bogged { bogged_drag } else { 0.0 }
  dragged = pace * pace * drag * tick_seconds
  lost = if to_lift < from_lift { min(dragged, most_drag_on_drop * gained) } else { dragged }
  max(pace * pace + gained - lost, 0.0).sqrt()
}

// One tick of moving towards `target`, at `rate` a second.
fn approach(value: F64, target: F64, rate: F64) -> F64 {
  value + (target - value).clamp(-rate * tick_seconds, rate * tick_seconds)
}

// Claims can't make a call that edits, so they call these, which return the edited copy.
pub fn Ride.after_steer(take self, arrow: Arrow, on: Wave) -> Ride {
  @steer(arrow, on)
  self
}

pub fn Ride.after_advance(take self, on: Wave) -> (Ride, Ending?) {
  ending = @advance(on)
  (self, ending)
}
