pub fn with_surfer(take competitor: Competitor, take surfer: Surfer) -> Competitor {
  Competitor { ..competitor, surfer }
}

// Adds these scores to the card, and changes nothing else.
pub fn competitor_with_scores(take competitor: Competitor, rides: [Size]) -> Competitor {
  for ride in rides { competitor.card.add(ride) }
  competitor
}

// As if they had fallen earlier in the heat.
pub fn with_earlier_wipeout(take competitor: Competitor) -> Competitor {
  last_ride = FinishedRide { ending: :wiped_out, score: 100 }
  Competitor { ..competitor, last_ride, has_wiped_out: true }
}

// As if they had just ended a ride, so their tow begins.
pub fn with_finished_ride(
  take competitor: Competitor,
  ending: Ending,
  score: Size,
  sea: Sea,
) -> Competitor {
  competitor.end_ride(ending, score, sea)
  competitor
}
