import ./heat { heat_with_ride, pump_for }

pub fn count_pixels(picture: Picture, is_counted: fn(Color) -> Bool) -> Int {
  var count = 0
  for y in 0..picture.height {
    for x in 0..picture.width {
      if is_counted(picture.at(x, y)) { count += 1 }
    }
  }

  count
}

test "the whole chart has deep water at the top, sand at the bottom and the surfer between" {
  var picture = Picture.new(80, 21)
  draw_whole(edit picture, Heat.new(1))
  expect picture.at(0, 8).blue > 2.0 * picture.at(0, 8).green
  expect picture.at(40, 41) == depth_colors[0].1
  expect count_pixels(picture, paint => paint == surfer_color) == 5
}

test "the close-up follows the surfer, and marks a line only once a wave has broken" {
  var picture = Picture.new(20, 21)
  draw_nearby(edit picture, Heat.new(2))
  expect picture.at(10, 25) == surfer_color
  expect count_pixels(picture, paint => paint == break_line_color) == 0

  var heat = heat_with_ride(2)
  pump_for(edit heat, 250)
  draw_nearby(edit picture, heat)
  expect picture.at(10, 25) == surfer_color
  expect count_pixels(picture, paint => paint == break_line_color) >= 3
}
