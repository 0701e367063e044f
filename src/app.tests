import ./contest { contest_of }
import ./heat { current_ride, heat_with_ride, with_ticks_left }

test "the camera keeps up with the surfer for a whole heat" {
  var app = App.new(each(2, 6))
  play_until(edit app, now => {
    (x, y) = now.heat.position()
    if (x - now.camera.x).abs() > 16.0 or (y - now.camera.y).abs() > 20.0 { panic("out of sight") }
    now.stage is :results
  })

  expect app.track.is_empty()
}

test "a pause holds a ride as it was, whatever is pressed, and Space carries on with it" {
  var app = App.new(2)
  play_until(edit app, now => current_ride(now.heat) is some(ride) and ride.score() > 0)
  ride = current_ride(app.heat)
  app.toggle_pause()
  app.press(each(Arrow.all))
  app.surf_again()
  app.next_reef()
  app.tick()
  app.press_space()
  expect app.stage is :surfing and current_ride(app.heat) == ride
}

test "the results wait for a ride that's under way at the horn" {
  var app = App { ..App.new(1), heat: with_ticks_left(heat_with_ride(), 5), stage: :surfing }
  for _ in 0..20 { app.tick() }
  expect app.heat.ticks_left == 0 and app.stage is :surfing

  app.press_space()
  app.tick()
  expect app.stage is :results and app.heat.player.card.rides == [0]
}

test "after the results, the same reef or the next begins afresh" {
  var app = App.new(123_456)
  play_until(edit app, now => now.stage is :results)
  expect app.heat.player.card.total() > 0

  is_again = each(true, false)
  if is_again { app.surf_again() } else { app.next_reef() }
  fresh = Heat.new(if is_again { 123_456 } else { 123_457 })
  expect app.stage == if is_again { Stage.surfing } else { Stage.title }
  expect app.heat.player.card.rides.is_empty() and app.heat.ticks_left == fresh.ticks_left
  expect app.heat.sea.seabed == fresh.sea.seabed and app.heat.sea.waves == fresh.sea.waves
  expect app.heat.sea.tide() == fresh.sea.tide()
}

test "ticks that a slow frame missed are played" {
  var app = App.new(2)
  app.press_space()
  app.catch_up(40ms)
  app.catch_up(240ms)
  expect app.heat.ticks_left == heat.heat_ticks - 6
}

fn is_same(one: Heat, other: Heat) -> Bool {
  one.player == other.player
    and one.contest == other.contest
    and one.sea.waves == other.sea.waves
    and (one.sea.ticks, one.ticks_left) == (other.sea.ticks, other.ticks_left)
}

test "a pause while the rival rides changes nothing, and r then starts afresh with the next rival" {
  var app = App.new(7, :club)
  play_until(edit app, now => contest_of(now.heat).rival.is_riding())
  var unpaused = copy app
  app.toggle_pause()
  for _ in 0..250 { app.tick() }
  app.toggle_pause()
  play_until(edit app, now => now.stage is :results)
  play_until(edit unpaused, now => now.stage is :results)
  expect is_same(app.heat, unpaused.heat)

  app.next_rival()
  expect app.stage is :results and is_same(app.heat, unpaused.heat)

  app.surf_again()
  contest = contest_of(app.heat)
  expect app.stage is :surfing and is_same(app.heat, Heat.new(7, :pro)) and contest.holder is :rival
  expect app.heat.player.card.rides.is_empty() and contest.rival.card.rides.is_empty()
}

test "the same reef, rival and keys give the same heat, however the rival was chosen" {
  var given = App.new(7, :novice), stepped = App.new(6)
  stepped.next_rival()
  stepped.next_reef()
  play_until(edit given, now => now.stage is :results)
  play_until(edit stepped, now => now.stage is :results)
  expect is_same(given.heat, stepped.heat)
}
