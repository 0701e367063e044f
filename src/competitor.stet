// One surfer in a heat: paddling, riding or being towed back, and the card of their rides.
import ./curves { mix, smooth_ramp }
import ./paddler { Arrow, Paddler }
import ./ride { Ending, Ride, worth }
import ./scoring { Scorecard }
import ./sea { Sea }
import ./timing { tick_seconds }
import ./wave { Wave }

// The lineup is where a surfer starts, in meters from the peak.
pub table Side | lineup_offset: (F64, F64) {
  player       | (5.0, -18.0)
  rival        | (-5.0, -18.0)
}

// After a ride, the surfer is towed back to the lineup. A fall costs more of the heat.
const tow_seconds = 5.0
const tow_seconds_after_wipeout = 9.0
const tow_travel_seconds = 3.0

pub data Tow { from: (F64, F64), seconds_left: F64 }

pub fn Tow.is_moving(self) -> Bool { @seconds_left < tow_travel_seconds }

pub type Surfer = paddling(Paddler) | riding(wave_number: Int, Ride) | towed(Tow)

pub data FinishedRide { ending: Ending, score: Size }

pub type Competitor {
  pub readonly side: Side,
  pub readonly surfer: Surfer,
  pub readonly card: Scorecard,
  // The numbers of the waves that they've caught.
  pub readonly waves: List<Int> = [],
  pub readonly last_ride: FinishedRide? = none,
  // Whether any ride of this heat was a wipeout.
  pub readonly has_wiped_out: Bool = false,
}
  claim if @surfer is :riding(number, _) { @waves.has(number) }
  claim if @surfer is :towed(_) { @last_ride is not none }
  // A wave goes on the list as it's caught, and is never taken off.
  claim every method {
    @waves
      == if caught(old self, self) is some(number) { old @waves + [number] } else { old @waves }
  }

// The wave that was caught between `before` and `after`, if one was.
pub spec fn caught(before: Competitor, after: Competitor) -> Int? {
  if before.surfer is not :riding(_, _) and after.surfer is :riding(number, _) {
    number
  } else {
    none
  }
}

// What's recorded of a surfer's rides as they go from `before` to `after`. A ride that ends becomes
// the last ride, and either goes on the card or is noted as a wipeout. Nothing else is recorded.
spec fn is_record_right(before: Competitor, after: Competitor) -> Bool {
  if before.surfer is :riding(_, _) and after.surfer is not :riding(_, _) {
    after.surfer is :towed(_)
      and after.last_ride is some(ended)
      and after.has_wiped_out == (before.has_wiped_out or ended.ending is :wiped_out)
      and after.card.rides
        == if ended.ending is :wiped_out {
          before.card.rides
        } else {
          before.card.rides + [ended.score]
        }
  } else {
    after.card.rides == before.card.rides
      and after.last_ride == before.last_ride
      and after.has_wiped_out == before.has_wiped_out
  }
}

pub fn Competitor.new(side: Side, sea: Sea) -> Competitor {
  claim result.card.rides.is_empty() and result.waves.is_empty()
  claim result.last_ride is none and not result.has_wiped_out

  Competitor { side, surfer: :paddling(in_lineup(side, sea)), card: Scorecard.new() }
}

fn in_lineup(side: Side, sea: Sea) -> Paddler {
  (x, y) = sea.seabed.peak
  Paddler { x: x + side.lineup_offset.0, y: y + side.lineup_offset.1 }
}

pub fn Competitor.is_riding(self) -> Bool { @surfer is :riding(_, _) }

// The ride that a surfer is being towed back from.
pub fn Competitor.ride_before_tow(self) -> FinishedRide {
  require @surfer is :towed(_)

  @last_ride else panic("every tow follows a ride")
}

// The number of the next wave to reach a surfer who is in the water.
pub fn Competitor.next_wave(self, sea: Sea) -> Int? {
  :paddling(paddler) = @surfer else return none
  sea.next_wave_at(paddler.x, paddler.y)
}

pub fn Competitor.position(self, sea: Sea) -> (F64, F64) {
  match @surfer {
    :paddling(paddler) => (paddler.x, paddler.y)
    :riding(number, ride) => position_on(sea.wave(number), ride)
    :towed(tow) => {
      home = in_lineup(@side, sea)
      share = smooth_ramp(tow_travel_seconds, 0.0, tow.seconds_left)
      (mix(tow.from.0, home.x, share), mix(tow.from.1, home.y, share))
    }
  }
}

fn position_on(on: Wave, ride: Ride) -> (F64, F64) {
  (ride.x, on.crest_at(ride.x).y + (1.0 - ride.lift) * wave.face_length)
}

pub fn Competitor.press(edit self, arrow: Arrow, sea: Sea) {
  claim is_record_right(old self, self)

  // A ride is steered on the wave that it caught, so that's the edge which its turns are scored by.
  claim if old @surfer is :riding(number, before) {
    @surfer is :riding(same, after)
      and same == number
      and identical(after, before.after_steer(arrow, sea.wave(number)))
  } else {
    @surfer is not :riding(_, _)
  }

  // No key shortens a tow.
  claim if old @surfer is :towed(_) { identical(self, old self) }

  match edit @surfer {
    :paddling(paddler) => paddler.stroke(arrow)
    :riding(number, ride) => ride.steer(arrow, sea.wave(number))
    :towed(_) => {}
  }
}

pub fn Competitor.kick_out(edit self, sea: Sea) {
  claim is_record_right(old self, self)

  // It always works on a wave, except in white water.
  claim if old @surfer is :riding(number, ride)
      and not sea.wave(number).crest_at(ride.x).is_white_water() {
    @surfer is :towed(_)
      and @last_ride is some(ended)
      and ended.ending is :kicked_out
      and ended.score == worth(ride.turns)
  } else {
    identical(self, old self)
  }

  if @surfer is :riding(number, ride) and ride.can_kick_out(sea.wave(number)) {
    @end_ride(:kicked_out, ride.score(), sea)
  }
}

// What a key can do.
pub type Action = press(Arrow) | kick_out

pub fn Competitor.act(edit self, action: Action, sea: Sea) {
  claim is_record_right(old self, self)

  match action {
    :press(arrow) => @press(arrow, sea)
    :kick_out => @kick_out(sea)
  }
}

// Moves on by a tick, on a sea that has just done so. Without `may_catch`, a wave that they
// would have caught passes under them.
pub fn Competitor.advance(edit self, sea: Sea, may_catch: Bool) {
  claim is_record_right(old self, self)

  // A ride stays on its wave, and is never cut short.
  claim if old @surfer is :riding(number, before) {
    (after, ending) = before.after_advance(sea.wave(number))
    match @surfer {
      :riding(same, ride) => ending is none and same == number and identical(ride, after)
      :towed(_) => @last_ride is some(ended)
        and ending == some(ended.ending)
        and ended.score == worth(after.turns)
      :paddling(_) => false
    }
  }

  // A paddler stands up just when they catch a wave and may, on that wave and where they were.
  claim if old @surfer is :paddling(before) {
    (after, found) = after_paddle(before, sea)
    match @surfer {
      :paddling(paddler) => (found is none or not may_catch) and identical(paddler, after)
      :riding(number, ride) => may_catch and found == some(number) and identical(ride.x, after.x)
      :towed(_) => false
    }
  }

  // A ride starts from paddling, with no points and the usual pace, and sets off away from the
  // peak.
  claim if old @surfer is not :riding(_, _) and @surfer is :riding(_, ride) {
    old @surfer is :paddling(_)
      and ride.turns.is_empty()
      and ride.pace == 3.0
      and ride.is_going_right == (ride.x >= sea.seabed.peak.0)
  }

  match edit @surfer {
    :paddling(paddler) => if paddle(edit paddler, sea) is some(number) and may_catch {
      @waves.push(number)
      @surfer = :riding(number, Ride.new(paddler.x, is_going_right: paddler.x >= sea.seabed.peak.0))
    }
    :riding(number, ride) => if ride.advance(sea.wave(number)) is some(ending) {
      @end_ride(ending, ride.score(), sea)
    }
    :towed(tow) => {
      tow.seconds_left -= tick_seconds
      if tow.seconds_left <= 0.0 { @surfer = :paddling(in_lineup(@side, sea)) }
    }
  }
}

// Moves the paddler on by a tick. Returns the number of the wave that they catch, if they do.
fn paddle(edit paddler: Paddler, sea: Sea) -> Int? {
  // A wave is caught just when it's steep, unbroken and close behind a board that's up to speed.
  claim if sea.next_wave_at(old paddler.x, old paddler.y) is some(number) {
    crest = sea.wave(number).crest_at(paddler.x)
    is_caught = not crest.is_broken()
      and crest.steepness() >= 0.72
      and 0.0 <= paddler.y - crest.y <= 5.0
      and paddler.y_speed >= 0.55 * wave.speed_in(crest.depth)
    if is_caught { result == some(number) } else { result is none }
  } else {
    result is none
  }

  next = sea.next_wave_at(paddler.x, paddler.y)
  paddler.advance(next.map(number => sea.wave(number).crest_at(paddler.x)))
  number = try next
  if paddler.catches(sea.wave(number).crest_at(paddler.x)) { number } else { none }
}

fn Competitor.end_ride(edit self, ending: Ending, score: Size, sea: Sea) {
  if ending.is_completed { @card.add(score) } else { @has_wiped_out = true }
  @last_ride = FinishedRide { ending, score }
  seconds_left = if ending.is_completed { tow_seconds } else { tow_seconds_after_wipeout }
  @surfer = :towed(Tow { from: @position(sea), seconds_left })
}

// Claims can't make a call that edits, so they call these, which return the edited copy.
pub fn Competitor.after_act(take self, action: Action, sea: Sea) -> Competitor {
  @act(action, sea)
  self
}

pub fn Competitor.after_advance(take self, sea: Sea, may_catch: Bool) -> Competitor {
  @advance(sea, may_catch)
  self
}

fn after_paddle(take paddler: Paddler, sea: Sea) -> (Paddler, Int?) {
  number = paddle(edit paddler, sea)
  (paddler, number)
}
