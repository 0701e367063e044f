fn total_of(rides: [Size]) -> Int {
  var card = Scorecard.new()
  for ride in rides { card.add(ride) }
  card.total()
}

test "a turn loses its worth evenly with distance from the edge" {
  expect Turn.cutback.points(0) == 100
  expect Turn.cutback.points(5) == 80
  expect Turn.top_turn.points(10) == 30
  expect Turn.bottom_turn.points(24) == 1
  expect Turn.off_the_lip.points(25) == 0
}

test total_of {
  []                => 0
  [70]              => 70
  [70, 70, 70]      => 140
  [10, 300, 0, 200] => 500
  [300, 200, 10]    => 500
}

test "the total is the last two of the sorted rides" (rides: List<Size>) {
  expect total_of(rides) == rides.sorted().last_items(2).sum()
}
