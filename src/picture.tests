fn shown(has_color: Bool) -> Text {
  var picture = Picture.new(3, 1), frame = Frame.new((4, 1))
  for (x, y) in [(0, 0), (0, 1), (2, 1), (3, 0), (-1, 1), (1, 2)] { picture.paint(x, y, white) }
  picture.show(edit frame, 1, has_color)
  frame.text().trim_end()
}

test "a cell shows two pixels, as a half block or as one shade" {
  expect shown(has_color: true) == "   ▀"
  expect shown(has_color: false) == " % ="
}

test "a scale blends between its stops, and holds its ends" {
  stops = [(1.0, black), (3.0, color(0x804020))]
  expect on_scale(stops, 0.0) == black
  expect on_scale(stops, 2.0) == color(0x402010)
  expect on_scale(stops, 3.0) == color(0x804020)
}

test "without colors, a solid pixel is a full block however dark it is" {
  var picture = Picture.new(2, 1), frame = Frame.new((2, 1))
  picture.paint_solid(1, 1, black, '█')
  picture.paint_solid(0, -1, black, '█')
  picture.show(edit frame, 0, has_color: false)
  expect frame.text().trim_end() == " █"
}
