// A player who wants the left arm does this after following the advice.
pub fn keep_left_of_peak(edit heat: Heat) {
  if heat.player.surfer is :paddling(paddler) and paddler.x > heat.sea.seabed.peak.0 {
    heat.press(:left)
  }
}

// Follows the advice until there are this many rides on the card, or the heat is over. The player
// looks at the screen three times a second, unless told otherwise.
pub fn play(edit heat: Heat, rides: Size, goes_left: Bool = false, ticks_between_looks: Int = 8) {
  while not heat.is_over() and heat.player.card.rides.size < rides {
    follow_advice(edit heat)
    if goes_left { keep_left_of_peak(edit heat) }

    for _ in 0..ticks_between_looks {
      was_riding = heat.player.is_riding()
      heat.advance()
      if not was_riding and heat.player.surfer is :riding(_, ride) {
        expect ride.is_going_right != goes_left
      }
    }
  }
}
