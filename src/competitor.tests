test "the rival starts, and is towed back, as far left of the peak as the player is right" {
  sea = Sea.new(each(0..5))
  (x, y) = Competitor.new(:player, sea).position(sea)
  mirrored = (sea.seabed.peak.0 - 5.0, y)
  var rival = Competitor.new(:rival, sea)
  expect x == sea.seabed.peak.0 + 5.0 and rival.position(sea) == mirrored

  rival.surfer = :paddling(Paddler { x: 40.0, y: 200.0 })
  rival.end_ride(:kicked_out, 0, sea)
  while rival.surfer is :towed(_) { rival.advance(sea, may_catch: true) }
  expect rival.position(sea) == mirrored
}

test "from rest on calm water, a second of ↓ moves the rival just as far as the player" {
  sea = Sea.new(each(0..5))
  [mine, rivals] = Side.all.map(side => {
    var surfer = Competitor.new(side, sea)
    (_, y) = surfer.position(sea)
    for _ in 0..25 {
      surfer.press(:down, sea)
      surfer.advance(sea, may_catch: true)
    }

    surfer.position(sea).1 - y
  }) else panic("there are two sides")

  expect mine == rivals and mine > 1.0
}

test "either surfer's tow lasts 5 seconds after a kick out, and 9 after a wipeout" {
  // Rounding leaves a sliver of the 9 seconds, which takes one more tick.
  (ending, expected) = each((Ending.kicked_out, 5 * 25), (Ending.wiped_out, 9 * 25 + 1))
  sea = Sea.new(1)
  var surfer = Competitor.new(each(Side.all), sea), ticks = 0
  surfer.end_ride(ending, 100, sea)
  while surfer.surfer is :towed(_) {
    surfer.advance(sea, may_catch: true)
    ticks += 1
  }

  expect ticks == expected
}
