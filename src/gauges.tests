import ./heat { current_ride, heat_with_ride, pump_for }

fn lines_for(heat: Heat) -> List<Text> {
  var frame = Frame.new((80, 3))
  draw(edit frame, heat)
  frame.text().lines().map(line => "{line}")
}

test bar {
  -1.0 => "········"
  0.5  => "████····"
  0.99 => "███████·"
  3.0  => "████████"
}

test "in the lineup, the gauges compare the depth with what the next wave needs" {
  lines = lines_for(Heat.new(2))
  expect lines[0].starts_with(" 4:00   Total 0 = 0 + 0   Tide -0.")
  expect lines[1].contains("Depth 3.") and lines[1].contains("Next 1.3 m, breaks at depth 2.2 m")
  expect lines[1].ends_with("Speed ········")
  expect lines[2].contains("Too deep here")
}

test "a ride's points are shown as they grow, and join the total when it's completed" {
  var heat = heat_with_ride(2)
  pump_for(edit heat, 200)
  score = current_ride(heat)?.score() else panic("the ride ended early")
  expect lines_for(heat)[0].contains("Total 0 = 0 + 0")
  expect lines_for(heat)[1].contains("Ride {score} ")
    and lines_for(heat)[1].ends_with("ahead of the break")

  heat.kick_out()
  expect lines_for(heat)[0].contains("Total {score} = {score} + 0")
  expect lines_for(heat)[1] == " Kicked out: {score} points on the card."
}
