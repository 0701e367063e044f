test "clear water has the chart's color for its depth, with the tide" {
  sea = Sea.new(2)
  tide = each(-0.4, 0.4)

  // Coral and ripples tint the rest.
  clear = List.filled_by(60, row => F64(40 + row)).count(y => {
    color_of(Surface { x: 150.0, y }, sea, tide) == water_color(sea.seabed.depth(150.0, y) + tide)
  })

  expect clear > 20
}
