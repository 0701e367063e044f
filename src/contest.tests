import random
import ./follower { follow_advice }
import ./heat { with_ticks_left }
import ./paddler { Arrow }
import ./ride { extra_pace }

// Holds ↓ until the surfer catches the test wave or it passes them, and says which.
fn paddles_into_wave(edit heat: Heat, side: Side) -> Bool {
  while surfer(heat, side).next_wave(heat.sea) == some(test_wave) {
    act(edit heat, side, :press(:down))
    wait(edit heat, 1)
  }

  surfer(heat, side).is_riding()
}

fn opposite(side: Side) -> Side {
  if side is :player { :rival } else { :player }
}

test "the rival has priority first" { expect holder(Heat.new(7, each(Skill.all))) == :rival }

test "a wave that the holder has called, and then caught, passes under the other every time" {
  caller = each(Side.all)
  other = opposite(caller)
  var heat = heat_with_crest_at(66.0, holder: caller)
  put(edit heat, caller, along: -5.0, ahead: 10.0)
  put(edit heat, other, along: 5.0, ahead: 1.0, y_speed: 3.7)
  var uncalled = copy heat
  expect paddles_into_wave(edit uncalled, other)

  act(edit heat, caller, :press(:down))
  while surfer(heat, other).next_wave(heat.sea) == some(test_wave) {
    for side in Side.all { act(edit heat, side, :press(:down)) }
    wait(edit heat, 1)
  }

  expect not surfer(heat, other).is_riding() and holder(heat) == caller
  expect paddles_into_wave(edit heat, caller) and holder(heat) == other

  act(edit heat, caller, :kick_out)
  while crest(heat, 35.0).steepness() < 0.75 { wait(edit heat, 1) }
  put(edit heat, other, along: 35.0, ahead: 3.0, y_speed: 3.7)
  var alone = surfer(heat, other)
  alone.advance(heat.sea, may_catch: true)
  expect alone.is_riding()

  // It isn't there to be called, either.
  expect not paddles_into_wave(edit heat, other) and holder(heat) == other
}

test "letting a called wave pass hands over priority, and the other may catch it further in" {
  caller = each(Side.all)
  var heat = heat_with_crest_at(20.0, holder: caller)
  put(edit heat, caller, along: 5.0, ahead: 11.0)
  act(edit heat, caller, :press(:down))
  while surfer(heat, caller).next_wave(heat.sea) == some(test_wave) {
    expect holder(heat) == caller and contest_of(heat).called == some(test_wave)
    wait(edit heat, 1)
  }

  expect holder(heat) == opposite(caller) and contest_of(heat).called is none
  catch_wave(edit heat, opposite(caller))
}

test "stopping early, paddling another way or paddling for a broken wave isn't a call" {
  (crest_y, ahead, arrow) = each(
    (20.0, 16.0, Arrow.down),
    (20.0, 11.0, Arrow.up),
    (20.0, 11.0, Arrow.left),
    (84.0, 11.0, Arrow.down),
  )
  var heat = heat_with_crest_at(crest_y, holder: :player)
  put(edit heat, :player, along: 5.0, ahead: ahead)
  heat.press(arrow)
  wait(edit heat, 200)
  expect heat.player.next_wave(heat.sea) != some(test_wave) and holder(heat) == :player
}

test "a call starts at 12 m, and only the holder can make one" {
  (holder, ahead, is_called) =
    each((Side.player, 11.99, true), (Side.player, 12.01, false), (Side.rival, 11.99, false))
  var heat = heat_with_crest_at(20.0, holder)
  put(edit heat, :player, along: 5.0, ahead: ahead)
  heat.press(:down)
  expect (contest_of(heat).called is not none) == is_called
}

test "the holder gets a wave that both would catch on the same tick, even without a call" {
  first = each(Side.all)
  var heat = heat_with_crest_at(70.0, holder: first)
  put(edit heat, :player, along: 5.0, ahead: 3.0, y_speed: 3.7)
  put(edit heat, :rival, along: -5.0, ahead: 3.0, y_speed: 3.7)
  wait(edit heat, 1)
  expect surfer(heat, first).is_riding() and not surfer(heat, opposite(first)).is_riding()
  expect holder(heat) == opposite(first)
}

test "if both catch different waves on the same tick, the holder hands over priority" {
  first = each(Side.all)
  var heat = heat_with_crest_at(68.0, holder: first)
  put(edit heat, :player, along: 35.0, ahead: 3.0, y_speed: 3.7, number: test_wave - 1)
  put(edit heat, :rival, along: -5.0, ahead: 3.0, y_speed: 3.7)
  wait(edit heat, 1)
  expect Side.all.all(side => surfer(heat, side).is_riding()) and holder(heat) == opposite(first)
}

test "the rival's rebound gives it the points and the pace, and gives me neither" {
  (side, points, extra) = each((Side.rival, 88, 1.0), (Side.player, 0, 0.0))
  var heat = heat_with_rival_about_to_rebound()
  :riding(number, before) = surfer(heat, side).surfer else panic("both are riding")
  wait(edit heat, 1)
  expect surfer(heat, side).surfer is :riding(_, after)
    and after.score() == before.score() + points
    and extra_pace(before, after, heat.sea.wave(number)) == extra
}

test "my tow ends while the rival rides, so I take priority, and keep it when its tow ends" {
  var heat = heat_with_both_riding()
  heat.kick_out()
  wait_while_rival_rides(edit heat, now => {
    if now.player.surfer is :paddling(_) { return true }
    expect holder(now) == :rival
    false
  })

  expect holder(heat) == :player

  act(edit heat, :rival, :kick_out)
  wait(edit heat, 130)
  expect surfer(heat, :rival).surfer is :paddling(_) and holder(heat) == :player
}

test "a tow that ends a tick before the other's takes priority, and on the same tick it doesn't" {
  (ticks_apart, expected) = each((1, Side.player), (0, Side.rival))
  var heat = heat_with_both_riding()
  heat.kick_out()
  wait(edit heat, ticks_apart)
  act(edit heat, :rival, :kick_out)
  wait(edit heat, 130)
  expect Side.all.all(side => surfer(heat, side).surfer is :paddling(_))
  expect holder(heat) == expected
}

test "after the horn, the heat waits for either's ride, and the other can't catch a wave" {
  rider = each(Side.all)
  var heat = heat_with_crest_at(66.0, holder: rider)
  put(edit heat, rider, along: 35.0, ahead: 3.0, y_speed: 3.7, number: test_wave - 1)
  wait(edit heat, 1)
  put(edit heat, opposite(rider), along: -5.0, ahead: 1.0, y_speed: 3.7)

  var last_tick = with_ticks_left(heat, 1)
  expect paddles_into_wave(edit last_tick, opposite(rider))

  heat = with_ticks_left(heat, 0)
  expect not paddles_into_wave(edit heat, opposite(rider)) and not heat.is_over()

  act(edit heat, rider, :kick_out)
  expect heat.is_over() and surfer(heat, rider).card.rides == [0]
}

// Keeps track of priority by the rules in README.md and NOTES.md, seeing only where the surfers
// are. It shares no code with contest.stet, so that one slip can't change both.
type Referee { holder: Side = :rival, called: Int? = none, riders: Map<Int, Side> = Map() }

fn Referee.watch_for_call(edit self, heat: Heat) {
  if @called is none
      and surfer(heat, @holder).surfer is :paddling(paddler)
      and paddler.facing is :down
      and paddler.stroke_left > 0.0
      and heat.sea.next_wave_at(paddler.x, paddler.y) is some(number) {
    behind = heat.sea.wave(number).crest_at(paddler.x)
    if not behind.is_broken() and not @riders.has(number) and paddler.y - behind.y <= 12.0 {
      @called = number
    }
  }

  expect holder(heat) == @holder and contest_of(heat).called == @called
}

fn Referee.watch_tick(edit self, before: [Competitor], heat: Heat) {
  var next_holder = @holder
  for was in before {
    (side, now) = (was.side, surfer(heat, was.side))
    if was.surfer is :paddling(_) and now.surfer is :riding(number, _) {
      expect @riders.get(number) != some(opposite(side))
      expect side == @holder or @called != some(number)
      @riders[number] = side
      if side == @holder { next_holder = opposite(side) }
    }

    if was.surfer is :towed(_)
        and now.surfer is :paddling(_)
        and surfer(heat, opposite(side)).surfer is :riding(_, _) | :towed(_) {
      next_holder = side
    }
  }

  if @called is some(number)
      and surfer(heat, @holder).surfer is :paddling(paddler)
      and heat.sea.wave(number).crest_at(paddler.x).y > paddler.y {
    next_holder = opposite(@holder)
  }

  if next_holder != @holder { (@holder, @called) = (next_holder, none) }

  @watch_for_call(heat)
}

// Both paddle for every wave, whoever's it is, and press stray keys.
test "when both fight for every wave, priority goes as a referee would give it" (seed: Int) {
  set_time_limit(120s)
  var heat = with_ticks_left(Heat.new(seed, :pro), 2000), rng = random.new(seed)
  var referee = Referee {}
  tactics = contest_of(heat).tactics
  while not heat.is_over() {
    for side in Side.all {
      action = if rng.chance(0.01) {
        Action.kick_out
      } else if rng.chance(0.03) {
        :press(rng.choice(Arrow.all) else panic("there are arrows"))
      } else {
        tactics.choose(surfer(heat, side).surfer, heat.sea) else continue
      }

      act(edit heat, side, action)
      referee.watch_for_call(heat)
    }

    before = Side.all.map(side => surfer(heat, side))
    wait(edit heat, 1)
    referee.watch_tick(before, heat)
  }

  expect not referee.riders.is_empty()
}

// What a tick, and then a key, would do to a surfer who had the sea to themselves.
fn alone_after(take competitor: Competitor, sea: Sea, may_catch: Bool, key: Action?) -> Competitor {
  competitor.advance(sea, may_catch)
  if key is some(action) { competitor.act(action, sea) }
  competitor
}

test "all through a heat, the rival does only what one key could, and my ride is as it'd be alone" {
  var heat = Heat.new(each(3, 7), each(Skill.all))
  keys: List<Action?> = [none, :kick_out, :press(:up), :press(:down), :press(:left), :press(:right)]
  while not heat.is_over() {
    follow_advice(edit heat)
    (player, rival) = (copy heat.player, surfer(heat, :rival))
    heat.advance()
    after = surfer(heat, :rival)
    expect keys.any(key => alone_after(rival, heat.sea, after.is_riding(), key) == after)
    expect not player.is_riding() or heat.player == alone_after(player, heat.sea, true, none)
  }

  card = surfer(heat, :rival).card
  expect card.rides.size > 2 and card.total() == card.rides.sorted().last_items(2).sum()
}
