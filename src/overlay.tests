import random
import ./app { ReefNumber, play_until, with_heat }
import ./contest {
  against_rival_after_wipeout, contest_of, heat_with_rival_about_to_rebound, with_both_scores,
}
import ./follower { pumping_arrow, reversing_arrow }
import ./heat { Heat, current_ride, heat_about_to_cut_back, with_contest, with_player_scores }

test "the latest turn is called out with its own points, for a little over a second" {
  var app = App.new(2)
  play_until(edit app, now => current_ride(now.heat) is some(ride) and ride.turns.size >= 2)
  turns = copy current_ride(app.heat)?.turns else panic("the ride ended early")
  [first, latest] = turns else panic("there are two turns")
  expect first.points() > 0 and first.turn != latest.turn

  for _ in 0..25 { app.tick() }
  expect callout(app) == some("{latest.turn.title} +{latest.points()}")

  for _ in 0..5 { app.tick() }
  expect current_ride(app.heat) is not none and callout(app) is none
}

test "a cutback is called out when it's scored and not before, even across a pause" {
  var app = App.new(2)
  play_until(edit app, now => coach.advice(now.heat) is :cut_back)
  before = current_ride(app.heat) else panic("there's a ride")
  app.press(:left)
  for _ in 0..5 { app.tick() }
  app.toggle_pause()
  for _ in 0..50 { app.tick() }
  app.toggle_pause()

  while current_ride(app.heat)?.score() == some(before.score()) {
    expect not (callout(app) else "").contains("Cutback")
    app.tick()
  }

  after = current_ride(app.heat) else panic("the ride ended early")
  expect callout(app) == some("Cutback +{after.score() - before.score()}")
}

test "a cutback within 5 m of the edge is called out as a rebound, even on a climb" {
  (gap, words) = each((3, "Cutback +88, rebound"), (5, "Cutback +80, rebound"), (6, "Cutback +76"))
  var app = with_heat(App.new(1), heat_about_to_cut_back(gap, each(false, true)), :surfing)
  app.tick()
  expect callout(app) == some("{words}")
}

test "the rival's rebound isn't called out" {
  var app = with_heat(App.new(1, :club), heat_with_rival_about_to_rebound(), :surfing)
  app.tick()
  expect contest_of(app.heat).rival.surfer is :riding(_, ride) and ride.score() == 200 + 88
  expect callout(app) is none
}

test "a closeout is called out, and then how the ride ended" {
  var app = App.new(6)
  play_until(edit app, now => coach.advice(now.heat) is :closing_out)
  expect callout(app) == some("CLOSING OUT! Press Space")

  app.press_space()
  expect callout(app) == some("Kicked out")
}

test "in a zigzag after a wipeout, the callouts against a rival are just as they'd be alone" (
  seed: ReefNumber,
) {
  set_time_limit(120s)
  var app = App.new(seed), rng = random.new(seed)
  play_until(edit app, now => now.heat.player.is_riding())
  app = with_heat(app, against_rival_after_wipeout(app.heat), :surfing)
  while current_ride(app.heat) is some(ride) {
    expect callout(app) == callout(with_heat(app, with_contest(app.heat, none), :surfing))

    if pumping_arrow(ride, :short) is some(arrow) { app.press(arrow) }
    if not ride.is_coming_round() and rng.chance(if ride.is_going_right { 0.02 } else { 0.3 }) {
      app.press(reversing_arrow(ride))
    }

    app.tick()
  }
}

test "the results list the rides in order, however many there are" {
  heat = Heat.new(2)
  expect results_alone(heat.player) == ["Completed rides: none", "", "Best two: 0 + 0 = 0"]

  later = with_player_scores(heat, [5, 1200, 0, 5, 60, 70, 80, 90, 300])
  expect results_alone(later.player) == [
    "Completed rides:",
    "    5  1200     0     5    60    70    80    90",
    "  300",
    "",
    "Best two: 1200 + 300 = 1500",
  ]
}

test "the results against a rival give both cards, and say if it's a draw" {
  heat = with_both_scores(Heat.new(2, :pro), [400, 5, 600], [600, 400])
  expect results_against(heat.player, contest_of(heat)) == [
    "It's a draw.",
    "",
    "You: 600 + 400 = 1000",
    "  400     5   600",
    "Pro: 600 + 400 = 1000",
    "  600   400",
  ]
}
