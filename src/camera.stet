// The point of view: out to sea from above the beach side of the surfer. It's high and wide in the
// lineup, to show the sets and the seabed, and comes in close for a ride.
import ./curves { mix }
import ./heat { Heat }
import ./picture { Picture }
import ./timing { tick_seconds }

// Meters from the camera to what it follows.
pub const focus_distance = 70.0

// At true scale a wave would be three pixels tall, so heights are drawn this many times too large.
const height_stretch = 7.0

// The camera follows (x, y). `closeness` goes from 0 in the lineup to 1 on a wave.
pub data Camera { x: F64, y: F64, closeness: F64 }

pub fn Camera.on(heat: Heat) -> Camera {
  (x, y) = heat.position()
  :riding(number, ride) = heat.player.surfer else return Camera { x, y, closeness: 0.0 }

  // It holds the crest still, so that it's the surfer who is seen to rise and fall.
  Camera { x, y: heat.sea.wave(number).crest_at(ride.x).y + 8.0, closeness: 1.0 }
}

pub fn Camera.follow(edit self, heat: Heat) {
  target = Camera.on(heat)
  @x = mix(@x, target.x, 5.0 * tick_seconds)
  @y = mix(@y, target.y, 5.0 * tick_seconds)
  @closeness = mix(@closeness, target.closeness, 2.5 * tick_seconds)
}

// A camera fitted to a picture. `center`, `horizon` and `focal_length` are in pixels.
pub data Lens { x: F64, y: F64, altitude: F64, center: F64, horizon: F64, focal_length: F64 }

pub fn Camera.lens_for(self, picture: Picture) -> Lens {
  (width, height) = (F64(picture.width), F64(picture.height))
  pixels_per_meter = min(width / mix(72.0, 46.0, @closeness), height / mix(52.0, 33.0, @closeness))
  horizon = 0.08 * height
  Lens {
    x: @x,
    y: @y + focus_distance,
    altitude: (0.8 * height - horizon) / pixels_per_meter,
    center: width / 2.0,
    horizon,
    focal_length: pixels_per_meter * focus_distance,
  }
}

pub fn Lens.column_of(self, x: F64, distance: F64) -> F64 {
  @center + (x - @x) * @focal_length / distance
}

pub fn Lens.x_at(self, column: Int, distance: F64) -> F64 {
  @x + (F64(column) + 0.5 - @center) * distance / @focal_length
}

// `z` is meters above the still water.
pub fn Lens.row_of(self, z: F64, distance: F64) -> F64 {
  @horizon + (@altitude - z * height_stretch) * @focal_length / distance
}
