pub fn with_surfer(take competitor: Competitor, take surfer: Surfer) -> Competitor {
  Competitor { ..competitor, surfer }
}

pub fn with_scores(take competitor: Competitor, rides: [Size]) -> Competitor {
  for ride in rides { competitor.card.add(ride) }
  competitor
}
