pub fn count_pixels(picture: Picture, is_counted: fn(Color) -> Bool) -> Int {
  var count = 0
  for y in 0..picture.height {
    for x in 0..picture.width {
      if is_counted(picture.at(x, y)) { count += 1 }
    }
  }

  count
}
