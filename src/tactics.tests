import ./competitor { Competitor }
import ./contest { contest_of }
import ./follower { play }
import ./heat { Heat }

// Surfs with nobody else in the water, until two rides are on the card.
fn surf_alone(skill: Skill, seed: Int) -> Competitor {
  var sea = Heat.new(seed).sea, rival = Competitor.new(:rival, sea)
  tactics = Tactics.new(skill, seed)
  while rival.card.rides.size < 2 {
    sea.advance()
    rival.advance(sea, may_catch: true)
    if tactics.choose(rival.surfer, sea) is some(action) { rival.act(action, sea) }
    expect sea.seconds() < 240.0
  }

  rival
}

test "each rival completes rides by its keys, and a better one scores more" {
  seed = each(2, 7)
  [novice, club, pro] = Skill.all.map(skill => surf_alone(skill, seed).card.total()) else {
    panic("there are three")
  }

  expect 0 < novice < club < pro
}

// How many of the first hundred reefs are won by following the advice.
fn wins_against(skill: Skill, ticks_between_looks: Int) -> Int {
  var heats = List.filled_by(100, seed => Heat.new(seed, skill))
  for edit heat in heats {
    play(edit heat, rides: 99, ticks_between_looks: ticks_between_looks)
  }

  expect heats.all(heat => heat.player.card.second_best >= 100)
  heats.count(heat => heat.player.card.beats(contest_of(heat).rival.card))
}

test "even a slow follower of the advice beats the novice at least 80 times in 100" {
  set_time_limit(300s)
  expect wins_against(:novice, ticks_between_looks: 8) >= 80
}

test "a slow follower of the advice beats the club surfer 30 to 70 times in 100" {
  set_time_limit(300s)
  expect 30 <= wins_against(:club, ticks_between_looks: 8) <= 70
}

test "a quick follower of the advice beats the club surfer 30 to 70 times in 100" {
  set_time_limit(300s)
  expect 30 <= wins_against(:club, ticks_between_looks: 1) <= 70
}

test "even a quick follower of the advice beats the pro at most 20 times in 100" {
  set_time_limit(300s)
  expect wins_against(:pro, ticks_between_looks: 1) <= 20
}
