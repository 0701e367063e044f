// The surfer, and the track that the board leaves on the face.
import ./camera { Lens }
import ./chart { surfer_color }
import ./heat { Heat }
import ./paddler { Paddler }
import ./picture { Color, Picture, color, pixel, white }
import ./ride { Ride }
import ./water
import ./wave { face_length }

// Each pose faces right, and rests on the middle of its last row.
table pixel_color(letter: u8) -> Color? {
  'h'  => color(0x2a1608)  // hair
  's'  => color(0xf5bd8a)  // skin
  'v'  => surfer_color     // vest
  'b'  => color(0xffe93c)  // board
  'w'  => white            // spray
  else => none
}

const sitting = ["   h   ", "   s   ", "  vvv  ", "  svs  ", "bbbbbbb"]
const reaching = ["     h ", " svvvss", "bbbbbbb"]
const pulling = ["     h ", " svvvs ", "bbbsbbw"]
const trimming = ["   h   ", "   s   ", " svvvs ", "   v   ", "  s s  ", "bbbbbbb"]
const climbing = ["  h    ", "  s s  ", " vvv   ", "s vs bb", "  sbb  ", "bbb    "]
const dropping = ["    h  ", " s  s  ", "  vvvs ", "bbsv   ", "  bbs  ", "    bbb"]
const pivoting = ["w  h  w", " w s w ", " svvvs ", "w  v  w", "  sbs  ", "  bbb  "]
const fallen = ["b      ", " b s s ", "w b v w", " wwwww "]
const on_jet_ski = ["  h  h ", "  v  s ", "bbbhhhh", "ww hhh "]

// A place that the board has passed over, on the wave that it's riding.
pub data Mark { x: F64, lift: F64 }

pub fn draw(edit picture: Picture, heat: Heat, track: [Mark], lens: Lens) {
  if heat.player.surfer is :riding(number, _) {
    for age, mark in track.reversed() {
      y = heat.sea.wave(number).crest_at(mark.x).y + (1.0 - mark.lift) * face_length
      (column, row) = place(heat, lens, mark.x, y)
      picture.tint(column, row, white, 0.4 * (1.0 - F64(age) / F64(track.size)))
    }
  }

  (x, y) = heat.position()
  at = place(heat, lens, x, y)
  match heat.player.surfer {
    :paddling(paddler) => {
      stamp(edit picture, paddling_pose(paddler, heat.sea.ticks), at, paddler.facing is :left)
    }
    :riding(_, ride) => stamp(edit picture, riding_pose(ride), at, ride.swing < 0.0)
    :towed(tow) => if tow.is_moving() {
      stamp(edit picture, on_jet_ski, at, x > heat.sea.seabed.peak.0)
    } else {
      stamp(edit picture, if tow.ending.is_completed { sitting } else { fallen }, at, false)
    }
  }
}

fn paddling_pose(paddler: Paddler, ticks: Int) -> [Str] {
  if not paddler.is_paddling() { sitting } else if ticks / 5 % 2 == 0 { reaching } else { pulling }
}

fn riding_pose(ride: Ride) -> [Str] {
  if ride.swing.abs() < 0.6 { return pivoting }
  if ride.pitch > 0.5 and ride.lift < 1.0 { return climbing }
  if ride.pitch < -0.5 and ride.lift > 0.0 { dropping } else { trimming }
}

// The pixel at which the surface at (x, y) is drawn.
fn place(heat: Heat, lens: Lens, x: F64, y: F64) -> (Int, Int) {
  distance = lens.y - y
  z = water.surface_at(heat.sea, x, y).z
  (pixel(lens.column_of(x, distance)), pixel(lens.row_of(z, distance)))
}

// A large picture gets a larger surfer.
fn stamp(edit picture: Picture, pose: [Str], at: (Int, Int), faces_left: Bool) {
  scale = 1 + min(picture.height / 76, picture.width / 105)
  for row in 0..pose.size * scale {
    line = pose[row / scale]
    for column in 0..line.size * scale {
      paint = pixel_color(line[column / scale]) else continue
      offset = column - line.size * scale / 2
      picture.paint_solid(
        at.0 + if faces_left { -offset } else { offset },
        at.1 + row + 1 - pose.size * scale,
        paint,
      )
    }
  }
}
