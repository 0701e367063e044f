// The surfer lying on the board: getting into position, and paddling into a wave.
import ./reef
import ./timing { tick_seconds }
import ./wave { Crest }

// Up is out to sea, and down is towards the beach.
pub table Arrow | x: F64 | y: F64 {
  up            | 0.0    | -1.0
  down          | 0.0    | 1.0
  left          | -1.0   | 0.0
  right         | 1.0    | 0.0
}

// A terminal doesn't say when a key is let go, so each press paddles for this many seconds. That's
// long enough to last until a held key begins to repeat.
const stroke_time = 0.6
const top_speed = 3.7
const seconds_to_speed = 0.9

// To be caught, a wave must be this steep, and the board must have this share of its speed. The
// claims spell these numbers out, so that a slip here fails a proof.
pub const catchable_steepness = 0.72
const catching_share = 0.55

// The part of the face on which a wave can be caught, in meters from the crest.
const catching_reach = 5.0

// Lower white water than this hardly shows, and passes under the board.
const pushing_height = 0.3

// How far in front of its crest white water pushes, in meters.
const pushing_reach = 5.0

// How far from the sides and the ends of the reef the surfer has to stay.
const margin = 10.0
pub const farthest_in = reef.inshore_limit - margin

pub data Paddler {
  x: F64,
  y: F64,
  x_speed: F64 = 0.0,
  y_speed: F64 = 0.0,
  facing: Arrow = :up,
  stroke_left: F64 = 0.0,
}

pub fn Paddler.stroke(edit self, arrow: Arrow) {
  @facing = arrow
  @stroke_left = stroke_time
}

pub fn Paddler.is_paddling(self) -> Bool { @stroke_left > 0.0 }

// `next` is the crest of the next wave to come through, if there is one.
pub fn Paddler.advance(edit self, next: Crest?) {
  effort = if @is_paddling() { top_speed } else { 0.0 }
  response = tick_seconds / seconds_to_speed
  @x_speed += (effort * @facing.x - @x_speed) * response
  @y_speed += (effort * @facing.y - @y_speed) * response
  @stroke_left = max(@stroke_left - tick_seconds, 0.0)

  // White water shoves the board in, but more slowly than it rolls, so it always passes.
  if next is some(crest) and @is_pushed_by(crest) { @y_speed = 0.45 * wave.speed_in(crest.depth) }

  @x = (@x + @x_speed * tick_seconds).clamp(margin, reef.width - margin)
  @y = (@y + @y_speed * tick_seconds).clamp(margin, farthest_in)
}

// White water of 0.3 m or more that's within 5 m pushes a paddler. Under any other wave, they move
// just as they would with none.
pub proof fn only_high_foam_pushes(paddler: Paddler, crest: Crest) {
  claim if crest.is_white_water() and crest.height >= 0.3 and 0.0 <= paddler.y - crest.y <= 5.0 {
    identical(paddler.after_advance(crest).y_speed, 0.45 * wave.speed_in(crest.depth))
  } else {
    identical(paddler.after_advance(crest), paddler.after_advance(none))
  }
}

pub fn Paddler.is_pushed_by(self, crest: Crest) -> Bool {
  crest.is_white_water() and crest.height >= pushing_height and 0.0 <= @y - crest.y <= pushing_reach
}

// The speed towards the beach that it takes to catch this crest.
pub fn speed_to_catch(crest: Crest) -> F64 { catching_share * wave.speed_in(crest.depth) }

pub fn Paddler.catches(self, crest: Crest) -> Bool {
  0.0 <= @y - crest.y <= catching_reach
    and not crest.is_broken()
    and crest.steepness() >= catchable_steepness
    and @y_speed >= speed_to_catch(crest)
}

// Claims can't make a call that edits, so they call this, which returns the edited copy.
fn Paddler.after_advance(take self, next: Crest?) -> Paddler {
  @advance(next)
  self
}
