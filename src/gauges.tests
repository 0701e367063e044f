import ./contest {
  act, catch_wave, contest_of, heat_with_crest_at, with_both_scores, with_rival_finished,
}
import ./heat {
  current_ride, heat_with_ride, heat_with_wipeout, paddling_at, pump_for, with_player_scores,
  with_ticks_left,
}
import ./reef

fn lines_for(heat: Heat) -> List<Text> {
  var frame = Frame.new((80, rows_above(heat) + rows_below))
  draw(edit frame, heat)
  frame.text().lines().map(line => "{line}")
}

test bar {
  -1.0 => "········"
  0.5  => "████····"
  0.99 => "███████·"
  3.0  => "████████"
}

test "in the lineup, the gauges compare the depth with what the next wave needs" {
  lines = lines_for(Heat.new(2))
  expect lines[0].starts_with(" 4:00   Total 0 = 0 + 0   Tide -0.")
  expect lines[1].contains("Depth 3.") and lines[1].contains("Next 1.3 m, breaks at depth 2.2 m")
  expect lines[1].ends_with("Speed ········")
  expect lines[2].contains("Too deep here")
}

test "on reef 91, the first wave is said to break outside me only if I sit where it will" {
  var heat = Heat.new(91)
  expect lines_for(heat)[1].starts_with(" Depth 3.3 m   Next 1.8 m, breaks at depth 2.9 m")
  expect lines_for(heat)[2] == " Barely deep enough for this wave. Paddle out ↑."

  var (x, y) = heat.position()
  while heat.sea.depth(x, y) > 2.5 { y += 0.1 }
  while heat.sea.wave(0).crest_at(x).y < y - 30.0 { heat.advance() }
  heat = paddling_at(heat, x, y)
  expect lines_for(heat)[1].starts_with(" Depth 2.5 m   Next 1.8 m")
    and not heat.sea.wave(0).crest_at(x).is_broken()
  expect lines_for(heat)[2] == " The next wave will break outside you. Paddle out ↑."
}

test "a ride's points are shown as they grow, and join the total when it's completed" {
  var heat = heat_with_ride(2)
  pump_for(edit heat, 200)
  score = current_ride(heat)?.score() else panic("the ride ended early")
  expect lines_for(heat)[0].contains("Total 0 = 0 + 0")
  expect lines_for(heat)[1].contains("Ride {score} ")
    and lines_for(heat)[1].ends_with("ahead of the break")

  heat.kick_out()
  expect lines_for(heat)[0].contains("Total {score} = {score} + 0")
  expect lines_for(heat)[1] == " Kicked out: {score} points on the card."
}

test "the total is shown with the two rides that make it" {
  expect lines_for(with_player_scores(Heat.new(2), [70, 5, 300]))[0]
    .contains("Total 370 = 300 + 70 ")
}

test "the clock rounds up, so that it reads 0:00 only at the horn" {
  (ticks, shown) = each((0, " 0:00 "), (1, " 0:01 "), (25, " 0:01 "), (1501, " 1:01 "))
  expect lines_for(with_ticks_left(Heat.new(2), ticks))[0].starts_with(shown)
}

test "the clock is black on yellow from 0:30, and not at 0:31" {
  (ticks, shown, is_urgent) = each((751, "0:31", false), (750, "0:30", true), (0, "0:00", true))
  var frame = Frame.new((80, 3))
  draw(edit frame, with_ticks_left(Heat.new(2), ticks))
  clock = copy frame.runs()[0][0]
  expect clock.text.contains(shown)
  expect (clock.style.color is :black and clock.style.background is :yellow) == is_urgent
}

// The number that follows `label` on a line.
fn number_after(label: Str, line: Str) -> F64 {
  line.cut_text(label).1?.words().first()?.to_float() else panic("there's no {label} in {line}")
}

test "the tide, the depth and the waves to come are shown as they are" {
  var heat = Heat.new(each(0..6))
  for _ in 0..8 {
    tide = heat.sea.tide()
    (x, y) = heat.position()
    next = heat.sea.next_wave_at(x, y) else panic("no wave is coming")
    lines = lines_for(heat)
    expect number_after("Tide", lines[0]).is_near(tide, 0.051)
    expect number_after("Depth", lines[1]).is_near(heat.sea.seabed.depth(x, y) + tide, 0.051)
    expect number_after("Next", lines[1]).is_near(heat.sea.wave(next).swell, 0.051)
    expect if heat.sea.waves.get(next + 1) is some(after) {
      number_after("Then", lines[1]).is_near(after.swell, 0.051)
    } else {
      lines[1].contains("Then ?")
    }

    heat.advance()
    expect lines[0].contains(if heat.sea.tide() > tide { " m rising" } else { " m falling" })
    for _ in 0..100 { heat.advance() }
  }
}

test "the gap to the break is shown, with the side of it that the surfer is on" {
  // This has broken from x = 100 to 110.
  seabed = reef.shaped_reef((x, _) => if 100.0 <= x <= 110.0 { 0.0 } else { 9.0 })
  on = wave.broken_at(105.0, 1.5, seabed)
  (x, shown) = each(
    (90.0, " 9 m ahead of the break"),
    (103.0, " 3 m behind the break"),
    (110.4, " 0 m behind the break"),
    (110.6, " 0 m ahead of the break"),
  )
  var frame = Frame.new((80, 1))
  riding_readings(edit frame, Ride.new(x, true), on)
  expect frame.text().lines()[0] == "Ride 0      Pace ██······   Balance ████████  {shown}"
}

test "a wipeout's points are shown as lost, and stay out of the total" {
  heat = heat_with_wipeout()
  lost = heat.player.ride_before_tow()
  expect lost.score > 0 and lines_for(heat)[0].contains("Total 0 = 0 + 0")
  expect lines_for(heat)[1] == " WIPEOUT: {lost.score} points lost."
}

test "the balance bar drains in white water" {
  seabed = reef.shaped_reef((_, _) => 2.0)
  var foam = Wave.new(1.5), ride = Ride.new(50.0, true), frame = Frame.new((80, 1))
  for _ in 0..30 { foam.advance(seabed, 0.0) }
  for _ in 0..12 { _ = ride.advance(foam) }
  riding_readings(edit frame, ride, foam)
  expect frame.text().contains("Balance ████····")
}

test "the speed bar is full just when the board is fast enough for the next wave" {
  sea = Heat.new(2).sea
  needed = speed_to_catch(sea.wave(0).crest_at(150.0))
  (share, shown) = each((0.99, "Speed ███████·"), (1.0, "Speed ████████"))
  var frame = Frame.new((80, 1))
  paddling_readings(edit frame, Paddler { x: 150.0, y: 70.0, y_speed: share * needed }, sea)
  expect frame.text().contains(shown)
}

test "what's needed is shown for whoever is losing, and doesn't change during a ride" {
  cases: List<(List<Size>, Str)> = [
    ([500, 300], "Needs 501"),
    ([700, 100], "Needs 300"),
    ([], "Needs 1000"),
    ([500, 500], "Needs 501"),
    ([600, 400], "Level"),
    ([700, 350], "Rival needs 451"),
  ]
  (mine, shown) = each(cases)
  var heat = with_both_scores(heat_with_crest_at(66.0, holder: :rival), mine, [600, 400])
  expect lines_for(heat)[1] == " Priority rival   {shown}   Club 1000"

  // I take one wave, and the rival then takes the next.
  catch_wave(edit heat, :player)
  while contest_of(heat).rival.surfer is not :riding(_, ride) or ride.score() == 0 {
    pump_for(edit heat, 1)
    expect lines_for(heat)[1].ends_with("   {shown}   Club 1000")
  }

  expect current_ride(heat) is some(ride) and ride.score() > 0
}

test "priority is shown as it changes hands, and the rival's ride as it ends" {
  var heat = heat_with_crest_at(66.0, holder: :rival)
  catch_wave(edit heat, :rival)
  expect lines_for(heat)[1] == " Priority yours   Level   Club 0"

  act(edit heat, :rival, :kick_out)
  expect lines_for(heat)[1] == " Priority yours   Level   Club 0 (last: kicked out, 0)"
}

test "every ending of the rival's ride fits in 80 columns, with its points" {
  (ending, shown) = each(
    (Ending.kicked_out, "2234 (last: kicked out, 1234)"),
    (Ending.left_behind, "2234 (last: left behind, 1234)"),
    (Ending.rode_in, "2234 (last: rode it in, 1234)"),
    (Ending.wiped_out, "1000 (last: wiped out, 1234 lost)"),
  )
  heat = with_both_scores(Heat.new(2, :novice), [2000, 2000], [1000])
  expect lines_for(with_rival_finished(heat, ending, 1234))[1].ends_with("   Novice {shown}")
}
