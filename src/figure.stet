// The surfers, and the track that the player's board leaves on the face.
import ./camera { Lens }
import ./chart { color_for, symbol_for }
import ./competitor { Competitor, FinishedRide, Side, Tow }
import ./heat { Heat }
import ./paddler { Paddler }
import ./picture { Color, Picture, color, pixel, white }
import ./ride { Ride }
import ./scene
import ./sea { Sea }
import ./water
import ./wave { face_length }

// Each pose faces right, and rests on the middle of its last row.
fn pixel_color(letter: u8, side: Side) -> Color? {
  match letter {
    'h' => color(0x2a1608)                                                  // hair
    's' => color(0xf5bd8a)                                                  // skin
    'v' => color_for(side)                                                  // vest
    'b' => if side is :player { color(0xffe93c) } else { color_for(side) }  // board
    'w' => white                                                            // spray
    else => none
  }
}

const sitting = ["   h   ", "   s   ", "  vvv  ", "  svs  ", "bbbbbbb"]
const reaching = ["     h ", " svvvss", "bbbbbbb"]
const pulling = ["     h ", " svvvs ", "bbbsbbw"]
const trimming = ["   h   ", "   s   ", " svvvs ", "   v   ", "  s s  ", "bbbbbbb"]
const climbing = ["  h    ", "  s s  ", " vvv   ", "s vs bb", "  sbb  ", "bbb    "]
const dropping = ["    h  ", " s  s  ", "  vvvs ", "bbsv   ", "  bbs  ", "    bbb"]
const pivoting = ["w  h  w", " w s w ", " svvvs ", "w  v  w", "  sbs  ", "  bbb  "]
const fallen = ["b      ", " b s s ", "w b v w", " wwwww "]
const on_jet_ski = ["  h  h ", "  v  s ", "bbbhhhh", "ww hhh "]

// A place that the board has passed over, on the wave that it's riding.
pub data Mark { x: F64, lift: F64 }

pub fn draw(edit picture: Picture, heat: Heat, track: [Mark], lens: Lens) {
  if heat.player.surfer is :riding(number, _) {
    for age, mark in track.reversed() {
      y = heat.sea.wave(number).crest_at(mark.x).y + (1.0 - mark.lift) * face_length
      (column, row) = place(heat.sea, lens, mark.x, y)
      picture.tint(column, row, white, 0.4 * (1.0 - F64(age) / F64(track.size)))
    }
  }

  if heat.contest is some(contest) { draw_surfer(edit picture, contest.rival, heat.sea, lens) }
  draw_surfer(edit picture, heat.player, heat.sea, lens)
}

fn draw_surfer(edit picture: Picture, competitor: Competitor, sea: Sea, lens: Lens) {
  (x, y) = competitor.position(sea)

  // The rival may be under the camera, or behind it.
  if competitor.side is :rival and lens.y - y < scene.nearest { return }

  (pose, faces_left) = match competitor.surfer {
    :paddling(paddler) => (paddling_pose(paddler, sea.ticks), paddler.facing is :left)
    :riding(_, ride) => (riding_pose(ride), ride.swing < 0.0)
    :towed(tow) =>
      (towed_pose(tow, competitor.ride_before_tow()), tow.is_moving() and x > sea.seabed.peak.0)
  }

  stamp(edit picture, pose, place(sea, lens, x, y), faces_left, competitor.side)
}

fn towed_pose(tow: Tow, ride: FinishedRide) -> [Str] {
  if tow.is_moving() { on_jet_ski } else if ride.ending.is_completed { sitting } else { fallen }
}

fn paddling_pose(paddler: Paddler, ticks: Int) -> [Str] {
  if not paddler.is_paddling() { sitting } else if ticks / 5 % 2 == 0 { reaching } else { pulling }
}

fn riding_pose(ride: Ride) -> [Str] {
  if ride.swing.abs() < 0.6 { return pivoting }
  if ride.pitch > 0.5 and ride.lift < 1.0 { return climbing }
  if ride.pitch < -0.5 and ride.lift > 0.0 { dropping } else { trimming }
}

// The pixel at which the surface at (x, y) is drawn.
fn place(sea: Sea, lens: Lens, x: F64, y: F64) -> (Int, Int) {
  distance = lens.y - y
  z = water.surface_at(sea, x, y).z
  (pixel(lens.column_of(x, distance)), pixel(lens.row_of(z, distance)))
}

// A large picture gets a larger surfer.
fn stamp(edit picture: Picture, pose: [Str], at: (Int, Int), faces_left: Bool, side: Side) {
  scale = 1 + min(picture.height / 76, picture.width / 105)
  for row in 0..pose.size * scale {
    line = pose[row / scale]
    for column in 0..line.size * scale {
      paint = pixel_color(line[column / scale], side) else continue
      offset = column - line.size * scale / 2
      picture.paint_solid(
        at.0 + if faces_left { -offset } else { offset },
        at.1 + row + 1 - pose.size * scale,
        paint,
        symbol_for(side),
      )
    }
  }
}
