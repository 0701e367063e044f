fn card_of(rides: [Size]) -> Scorecard {
  var card = Scorecard.new()
  for ride in rides { card.add(ride) }
  card
}

fn total_of(rides: [Size]) -> Int { card_of(rides).total() }

test "a turn loses its worth evenly with distance from the edge" {
  expect Turn.cutback.points(0) == 100
  expect Turn.cutback.points(5) == 80
  expect Turn.top_turn.points(10) == 30
  expect Turn.bottom_turn.points(24) == 1
  expect Turn.off_the_lip.points(25) == 0
}

test total_of {
  []                => 0
  [70]              => 70
  [70, 70, 70]      => 140
  [10, 300, 0, 200] => 500
  [300, 200, 10]    => 500
}

test "the total is the last two of the sorted rides" (rides: List<Size>) {
  expect total_of(rides) == rides.sorted().last_items(2).sum()
}

test "the higher total wins, then the higher best ride, and a third ride settles nothing" {
  expect card_of([600, 451]).beats(card_of([700, 350]))
  expect card_of([700, 350]).beats(card_of([600, 450]))
  expect not card_of([600, 450]).beats(card_of([700, 350]))
  expect not card_of([600, 400, 399]).beats(card_of([400, 600]))
  expect not card_of([0]).beats(card_of([]))
}

fn needed(rides: [Size], leader: [Size]) -> Int { card_of(rides).needs(card_of(leader)) }

test "a tie on total is enough only with the better best ride" {
  expect needed([500, 300], [600, 400]) == 501
  expect needed([700, 100], [600, 400]) == 300
  expect needed([], [600, 400]) == 1000
  expect needed([500, 500], [600, 400]) == 501
  expect needed([600, 400], [700, 350]) == 451
  expect needed([], [600]) == 601
}
