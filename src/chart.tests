import extra/tui { Frame }
import ./contest { contest_of }
import ./heat { heat_with_ride, paddling_at, pump_for }
import ./paddler

test "the whole chart has deep water at the top, sand at the bottom and the surfer between" {
  var picture = Picture.new(80, 21)
  draw_whole(edit picture, Heat.new(1))
  expect picture.at(0, 8).blue > 2.0 * picture.at(0, 8).green
  expect picture.at(40, 41) == depth_colors[0].1
  expect count_pixels(picture, paint => paint == surfer_color) == 5
}

test "the whole chart shows a surfer who has paddled far out" {
  var picture = Picture.new(80, 21)
  draw_whole(edit picture, paddling_at(Heat.new(6), 150.0, 10.0))
  expect count_pixels(picture, paint => paint == surfer_color) > 0
}

type Cells = u8 where 1 <= it <= 120
type Arrows = List<paddler.Arrow> where it.size <= 3

test "both charts show the surfer at any size, wherever they paddle" (
  columns: Cells,
  rows: Cells,
  legs: Arrows,
) {
  var surfer = paddler.Paddler { x: 150.0, y: 67.0 }
  for arrow in legs {
    for _ in 0..1500 {
      surfer.stroke(arrow)
      surfer.advance(none)
    }
  }

  heat = paddling_at(Heat.new(6), surfer.x, surfer.y)
  var whole = Picture.new(columns, rows), nearby = Picture.new(columns, rows)
  draw_whole(edit whole, heat)
  draw_nearby(edit nearby, heat)
  expect count_pixels(whole, paint => paint == surfer_color) > 0
  expect count_pixels(nearby, paint => paint == surfer_color) > 0
}

test "the close-up follows the surfer, and marks a line only once a wave has broken" {
  var picture = Picture.new(20, 21)
  draw_nearby(edit picture, Heat.new(2))
  expect picture.at(10, 25) == surfer_color
  expect count_pixels(picture, paint => paint == break_line_color) == 0

  var heat = heat_with_ride(2)
  pump_for(edit heat, 250)
  draw_nearby(edit picture, heat)
  expect picture.at(10, 25) == surfer_color
  expect count_pixels(picture, paint => paint == break_line_color) >= 3
}

test "the chart shows the depth with the tide, and the line where the wave broke" {
  var heat = heat_with_ride(2), picture = Picture.new(1, 50)
  pump_for(edit heat, 250)
  expect heat.sea.tide().abs() > 0.1

  // One column, at a meter to the pixel, in which each pixel's middle is on a whole meter.
  draw(edit picture, heat, Window { left: 139.5, top: 19.5, scale: 1.0 })
  for row in 0..picture.height {
    y = F64(20 + row)
    if heat.sea.waves.any((_, each) => (each.crest_at(140.0).y - y).abs() <= 0.5) { continue }
    expect picture.at(0, row)
      == if heat.sea.break_line[140]?.round() == some(y) {
        break_line_color
      } else {
        water_color((heat.sea.depth(140.0, y) * 2.0).round() / 2.0)
      }
  }

  expect count_pixels(picture, paint => paint == break_line_color) == 1
}

test "both charts show both surfers, however close they are, even without colors" {
  var heat = Heat.new(1, :club), picture = Picture.new(20, 20), frame = Frame.new((20, 20))
  (x, y) = contest_of(heat).rival.position(heat.sea)
  heat = paddling_at(heat, x + 4.0 * F64(each(-3..=3)), y + 4.0 * F64(each(-3..=3)))
  if each(true, false) { draw_whole(edit picture, heat) } else { draw_nearby(edit picture, heat) }
  expect count_pixels(picture, paint => paint == surfer_color) == 5
  expect count_pixels(picture, paint => paint == rival_color) >= 2

  picture.show(edit frame, 0, has_color: false)
  expect frame.text().contains("█") and frame.text().contains("R")
}

type Seconds = u8 where it <= 60

test "in characters, a cell is ~ just if an unbroken crest crosses it and no surfer is on top" (
  seed: Int,
  seconds: Seconds,
  columns: Cells,
  rows: Cells,
) {
  set_time_limit(120s)
  var heat = Heat.new(seed, :club)
  for _ in 0..25 * Int(seconds) { heat.advance() }

  // The player is on a crest, if there's one to be on.
  if heat.sea.waves.values().first_where(each => each.strips[100].y > 10.0) is some(under) {
    heat = paddling_at(heat, 100.0, under.strips[100].y)
  }

  var picture = Picture.new(columns, rows), frame = Frame.new((columns, rows))
  scale = 150.0 / F64(rows)
  draw(edit picture, heat, Window { left: 0.0, top: 0.0, scale })
  picture.show(edit frame, 0, has_color: false)
  lines = frame.text().lines().map(line => line.pad_end(columns).char_list())
  for row, line in lines {
    for column, shown in line {
      has_mark = [picture.at(column, 2 * row), picture.at(column, 2 * row + 1)].any(
        paint => paint == surfer_color or paint == rival_color
      )
      has_crest = heat.sea.waves.any((_, each) => {
        crest = each.crest_at((F64(column) + 0.5) * scale)
        not crest.is_broken() and (crest.y / scale / 2.0).floor() == F64(row)
      })

      expect (shown is '█' | 'R') == has_mark and (shown == '~') == (has_crest and not has_mark)
    }
  }

  expect lines.size == rows
}
