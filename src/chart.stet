// The reef from above, with the open sea at the top.
import ./competitor { Competitor, Side }
import ./curves { ramp }
import ./heat { Heat }
import ./picture { Color, Picture, color, on_scale, pixel, white }
import ./reef
import ./sea { Sea }
import ./wave

const depth_colors = [
  (-0.3, color(0xe6d3a0)),
  (0.3, color(0xb9d6a8)),
  (1.2, color(0x62c4a8)),
  (2.2, color(0x27a5b0)),
  (3.2, color(0x177ca6)),
  (4.5, color(0x125590)),
  (6.5, color(0x0a387a)),
]

// The chart shows depth in steps of this many meters.
const contour_interval = 0.5

pub const break_line_color = color(0xffd24a)
pub const surfer_color = color(0xff3b30)
pub const rival_color = color(0xe08cff)
const crest_color = color(0x03122e)

// What an unbroken crest is drawn with when there are no colors.
const crest_symbol = '~'

pub table color_for(side: Side) -> Color {
  :player => surfer_color
  :rival  => rival_color
}

// What a surfer is drawn with when there are no colors.
pub table symbol_for(side: Side) -> Char {
  :player => '█'
  :rival  => 'R'
}

// The player is a plus and the rival is a cross, so that neither can hide all of the other.
const plus = [(0, 0), (-1, 0), (1, 0), (0, -1), (0, 1)]
const cross = [(0, 0), (-1, -1), (1, -1), (-1, 1), (1, 1)]

pub fn water_color(depth: F64) -> Color { on_scale(depth_colors, depth) }

// The part of the sea that a chart covers: its top left corner, and the meters in a pixel.
data Window { left: F64, top: F64, scale: F64 }

// A close-up that follows the surfer.
pub fn draw_nearby(edit picture: Picture, heat: Heat) {
  scale = 170.0 / F64(picture.height)
  (x, y) = heat.position()

  // Moving by whole pixels keeps the contours from shimmering.
  left = F64(pixel(x / scale) - picture.width / 2) * scale
  top = F64(pixel(y / scale) - picture.height * 3 / 5) * scale
  draw(edit picture, heat, Window { left, top, scale })
}

// All of the reef, from the open sea to the sand, as large as will fit.
pub fn draw_whole(edit picture: Picture, heat: Heat) {
  scale = max(reef.width / F64(picture.width), (reef.shore + 10.0) / F64(picture.height))
  left = (reef.width - F64(picture.width) * scale) / 2.0
  draw(edit picture, heat, Window { left, top: 0.0, scale })
}

fn draw(edit picture: Picture, heat: Heat, window: Window) {
  tide = heat.sea.tide()
  for column in 0..picture.width {
    x = window.left + (F64(column) + 0.5) * window.scale
    for row in 0..picture.height {
      depth = heat.sea.seabed.depth(x, window.top + (F64(row) + 0.5) * window.scale) + tide
      picture.paint(column, row, water_color((depth / contour_interval).round() * contour_interval))
    }

    if heat.sea.break_line[wave.strip_at(x)] is some(y) {
      picture.paint(column, window.row_of(y), break_line_color)
    }

    for _, each in heat.sea.waves {
      crest = each.crest_at(x)
      row = window.row_of(crest.y)
      if not 0 <= row < picture.height { continue }
      water = picture.at(column, row)
      if crest.is_broken() {
        picture.paint(column, row, water.towards(white, ramp(0.0, 1.0, crest.height)))
      } else {
        picture.paint_solid(column, row, water.towards(crest_color, 0.7), crest_symbol)
      }
    }
  }

  if heat.contest is some(contest) { mark(edit picture, contest.rival, heat.sea, window) }
  mark(edit picture, heat.player, heat.sea, window)
}

fn mark(edit picture: Picture, competitor: Competitor, sea: Sea, window: Window) {
  side = competitor.side
  (x, y) = competitor.position(sea)
  (column, row) = (pixel((x - window.left) / window.scale), window.row_of(y))
  for (right, down) in if side is :player { plus } else { cross } {
    picture.paint_solid(column + right, row + down, color_for(side), symbol_for(side))
  }
}

fn Window.row_of(self, y: F64) -> Int { pixel((y - @top) / @scale) }
