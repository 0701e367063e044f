import ./camera { Camera }
import ./chart { count_pixels, rival_color, surfer_color }
import ./contest { heat_with_crest_at, put }
import ./heat { current_ride, heat_with_ride, heat_with_wipeout, pump_for }

// The highest row in which the vest is drawn.
fn vest_row(heat: Heat) -> Int? {
  var picture = Picture.new(60, 21)
  draw(edit picture, heat, [], Camera.on(heat).lens_for(picture))
  for row in 0..picture.height {
    if picture.at(30, row) == surfer_color { return row }
  }

  none
}

test "the surfer is in the middle of the picture, and is drawn higher when high on the face" {
  expect vest_row(Heat.new(2)) is not none

  var heat = heat_with_ride(2), high = List<Int>(), low = List<Int>()
  pump_for(edit heat, 100)
  for _ in 0..100 {
    pump_for(edit heat, 1)
    lift = current_ride(heat)?.lift else panic("the ride ended early")
    row = vest_row(heat) else panic("the surfer is out of sight")
    if lift > 0.75 { high.push(row) }
    if lift < 0.25 { low.push(row) }
  }

  expect high.max() is some(lowest_high)
    and low.min() is some(highest_low)
    and lowest_high + 4 < highest_low
}

// Whether the surfer is drawn in this pose, and nothing else is drawn.
fn is_posed(heat: Heat, pose: [Str]) -> Bool {
  var drawn = Picture.new(60, 21), expected = Picture.new(60, 21)
  lens = Camera.on(heat).lens_for(drawn)
  draw(edit drawn, heat, [], lens)

  (x, y) = heat.position()
  stamp(edit expected, pose, place(heat.sea, lens, x, y), false, :player)
  drawn == expected and drawn != Picture.new(60, 21)
}

test "the surfer is in the water after a wipeout, and on the board after kicking out" {
  expect is_posed(heat_with_wipeout(), fallen)

  var heat = heat_with_ride()
  heat.kick_out()
  expect is_posed(heat, sitting)
}

test "the rival is drawn when it's in view, and not when it's off to the side or behind the camera" {
  (along, ahead, is_seen) = each(
    (-5.0, 20.0, true),
    (15.0, -30.0, true),
    (-100.0, 20.0, false),
    (5.0, 90.0, false),
    (5.0, 170.0, false),
  )
  var heat = heat_with_crest_at(50.0, holder: :rival), picture = Picture.new(60, 20)
  put(edit heat, :player, along: 5.0, ahead: 20.0)
  put(edit heat, :rival, along: along, ahead: ahead)
  draw(edit picture, heat, [], Camera.on(heat).lens_for(picture))
  expect (count_pixels(picture, paint => paint == rival_color) > 0) == is_seen
  expect count_pixels(picture, paint => paint == surfer_color) > 0
}
