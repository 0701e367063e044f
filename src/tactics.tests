import ./competitor { Competitor }
import ./heat { Heat }

// Surfs with nobody else in the water, until two rides are on the card.
fn surf_alone(skill: Skill, seed: Int) -> Competitor {
  var sea = Heat.new(seed).sea, rival = Competitor.new(:rival, sea)
  tactics = Tactics.new(skill, seed)
  while rival.card.rides.size < 2 {
    sea.advance()
    rival.advance(sea, may_catch: true)
    if tactics.choose(rival.surfer, sea) is some(action) { rival.act(action, sea) }
    expect sea.seconds() < 240.0
  }

  rival
}

test "each rival completes rides by its keys, and a better one scores more" {
  seed = each(2, 7)
  [novice, club, pro] = Skill.all.map(skill => surf_alone(skill, seed).card.total()) else {
    panic("there are three")
  }

  expect 0 < novice < club < pro
}
