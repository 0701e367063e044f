// The shape and the color of the sea's surface, at one point. None of this affects play.
import shading
import ./chart { break_line_color, water_color }
import ./curves { mix, ramp, smooth_ramp }
import ./picture { Color, color, on_scale, white }
import ./sea { Sea }
import ./wave { Crest, face_length, lip_fall_time }

// How far a wave's back, and the foam that it leaves, reach behind its crest.
const back_length = 13.0

// A face darkens as it stands up, and then turns a glassy green just before it falls.
const face_colors = [
  (0.3, color(0x051c48)),
  (0.6, color(0x083a6a)),
  (0.78, color(0x06607a)),
  (0.9, color(0x12a08c)),
  (1.0, color(0x5fe0a8)),
]

const rim_color = color(0x6cc8e0)
const tube_color = color(0x04303c)
const lip_color = color(0xaef5dc)
const foam_shadow = color(0x9cc4d2)
const coral_color = color(0x3d5a48)

// A point on the surface, `z` meters above the still water. If it's on a wave, `crest` is that
// wave's, and `lift` goes from 0 at the foot of the face or the back to 1 at the top.
pub data Surface { x: F64, y: F64, z: F64 = 0.0, crest: Crest? = none, lift: F64 = 0.0 }

pub fn surface_at(sea: Sea, x: F64, y: F64) -> Surface {
  strip = wave.strip_at(x)
  for _, each in sea.waves {
    if (y - each.strips[strip].y).abs() > back_length { continue }
    crest = each.crest_at(x)
    lift = if y >= crest.y {
      1.0 - (y - crest.y) / face_length
    } else {
      1.0 - (crest.y - y) / back_length
    }

    if lift > 0.0 {
      return Surface { x, y, z: height_of(crest, lift, x, sea.seconds()), crest, lift }
    }
  }

  Surface { x, y }
}

fn height_of(crest: Crest, lift: F64, x: F64, seconds: F64) -> F64 {
  hump = smooth_ramp(0.0, 1.0, lift)
  wall = mix(hump, lift * (0.6 + 0.4 * lift), ramp(0.5, 0.9, crest.steepness()))
  collapse = smooth_ramp(0.8 * lip_fall_time, 1.8 * lip_fall_time, crest.broken_for else 0.0)
  pile = hump * (0.55 + 0.4 * noise(x * 0.35, seconds * 2.5))
  crest.height * mix(0.55, 1.0, crest.steepness()) * mix(wall, pile, collapse)
}

pub fn color_of(surface: Surface, sea: Sea, tide: F64) -> Color {
  still = still_color(surface.x, surface.y, sea, tide)
  crest = surface.crest else return still
  if surface.y < crest.y { return back_color(surface, crest, still) }
  age = crest.broken_for else return open_face_color(surface, crest, still, sea.seconds())
  if age < lip_fall_time { return falling_color(surface, age / lip_fall_time, still) }

  churn = noise(surface.x * 0.5, surface.lift * 4.0 + sea.seconds() * 4.0)
  foam = foam_shadow.towards(white, ramp(0.3, 0.9, 0.6 * churn + 0.5 * surface.lift))
  still.towards(foam, ramp(0.0, 0.15, surface.lift) * ramp(0.1, 0.9, crest.height))
}

// The seabed shows through the water, with its coral, and the line where the last wave broke.
fn still_color(x: F64, y: F64, sea: Sea, tide: F64) -> Color {
  depth = sea.seabed.depth(x, y) + tide
  coral = ramp(0.55, 0.75, noise(x * 0.3, y * 0.22)) * ramp(5.0, 2.0, depth) * ramp(0.2, 1.0, depth)
  ripple = ramp(0.6, 1.0, noise(x * 0.15, y * 0.3 - sea.seconds() * 0.4))
  seabed = water_color(depth).towards(coral_color, 0.4 * coral).towards(white, 0.08 * ripple)
  line = sea.break_line[wave.strip_at(x)] else return seabed
  seabed.towards(break_line_color, 0.55 * ramp(1.8, 0.6, (y - line).abs()))
}

fn back_color(surface: Surface, crest: Crest, still: Color) -> Color {
  if not crest.is_broken() { return still.towards(rim_color, 0.5 * surface.lift.powi(3)) }
  lace = ramp(0.7, 1.2, surface.lift + 0.6 * noise(surface.x * 0.5, surface.y * 0.5))
  still.towards(white, 0.8 * lace * ramp(0.1, 0.9, crest.height))
}

// The top of a face begins to feather with spray as its time runs out.
fn open_face_color(surface: Surface, crest: Crest, still: Color, seconds: F64) -> Color {
  steepness = crest.steepness()
  streak = noise(surface.x * 0.6, surface.lift * 1.5 - seconds)
  light = surface.lift * (0.75 + 0.25 * streak)
  face = face_colors[0].1.towards(on_scale(face_colors, steepness), 0.35 + 0.65 * light)
  feather = ramp(0.85, 0.98, steepness) * ramp(0.8, 0.95, surface.lift + 0.1 * (streak - 0.5))
  rim = 0.5 * ramp(0.7, 0.95, surface.lift)
  still.towards(face, ramp(0.0, 0.25, surface.lift)).towards(rim_color, rim).towards(white, feather)
}

// The lip comes down over the face like a curtain, and the tube is in shadow beneath it.
fn falling_color(surface: Surface, fallen: F64, still: Color) -> Color {
  hem = 0.88 * (1.0 - fallen * fallen)
  if surface.lift < hem {
    inside = face_colors[3].1.towards(tube_color, ramp(-0.1, 0.5, fallen))
    return still.towards(inside, ramp(0.0, 0.2, surface.lift))
  }

  lip_color.towards(white, max(ramp(hem + 0.3, hem + 0.1, surface.lift), fallen * fallen))
}

// Smooth bumps from 0 to 1, about 1 apart.
pub fn noise(x: F64, y: F64) -> F64 { F64(shading.noise(shading.vec2(F32(x), F32(y)))) }
