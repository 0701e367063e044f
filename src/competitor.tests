pub fn with_surfer(take competitor: Competitor, take surfer: Surfer) -> Competitor {
  Competitor { ..competitor, surfer }
}

pub fn with_scores(take competitor: Competitor, rides: [Size]) -> Competitor {
  for ride in rides { competitor.card.add(ride) }
  competitor
}

// As if they had fallen on a wave that came before any that's in the sea.
pub fn with_earlier_wipeout(take competitor: Competitor) -> Competitor {
  last_ride = FinishedRide { ending: :wiped_out, score: 100 }
  Competitor { ..competitor, waves: [-1] + competitor.waves, last_ride }
}

pub fn after_ride(
  take competitor: Competitor,
  ending: Ending,
  score: Size,
  sea: Sea,
) -> Competitor {
  competitor.end_ride(ending, score, sea)
  competitor
}

test "the rival starts, and is towed back, as far left of the peak as the player is right" {
  sea = Sea.new(each(0..5))
  (x, y) = Competitor.new(:player, sea).position(sea)
  mirrored = (sea.seabed.peak.0 - 5.0, y)
  var rival = Competitor.new(:rival, sea)
  expect x == sea.seabed.peak.0 + 5.0 and rival.position(sea) == mirrored

  rival.surfer = :paddling(Paddler { x: 40.0, y: 200.0 })
  rival.end_ride(:kicked_out, 0, sea)
  while rival.surfer is :towed(_) { rival.advance(sea, may_catch: true) }
  expect rival.position(sea) == mirrored
}
