import ./camera { Camera }
import ./heat { Heat, heat_with_ride, pump_for }

fn outlook(heat: Heat) -> Picture {
  var picture = Picture.new(60, 21)
  draw(edit picture, heat.sea, Camera.on(heat).lens_for(picture))
  picture
}

// The white pixels below the sky, in these columns.
fn foam_in(picture: Picture, from: Int, to: Int) -> Int {
  var count = 0
  for column in from..to {
    for row in 13..picture.height {
      if picture.at(column, row).red > 200.0 { count += 1 }
    }
  }

  count
}

test "before anything breaks, there's sky above, no foam, and no gap in the water" {
  picture = outlook(Heat.new(2))
  expect foam_in(picture, 0, 60) == 0
  for column in 0..60 {
    expect picture.at(column, 0).blue > 200.0
    for row in 0..42 { expect picture.at(column, row).blue > 50.0 }
  }
}

test "on a ride to the right, the white water is on the left" {
  var heat = heat_with_ride(2)
  pump_for(edit heat, 200)
  picture = outlook(heat)
  expect foam_in(picture, 0, 30) > 40 and foam_in(picture, 40, 60) == 0
}
