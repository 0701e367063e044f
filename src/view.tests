import random
import ./app { Stage, play_until, with_heat }
import ./competitor { Surfer }
import ./contest {
  against_rival_after_wipeout, catch_wave, contest_of, heat_with_crest_at, with_both_scores,
  with_rival_finished,
}
import ./heat {
  Heat, current_ride, heat_about_to_cut_back, heat_with_ride, pump_for, with_current_ride,
  with_player_scores, with_player_finished, with_ticks_left,
}
import ./ride { Ending, ride_about_to_cut_back_behind, ride_worth_368 }
import ./tactics { Skill }
import ./wave { Wave }

// A game on a terminal that isn't there.
type Game { app: App, session: ui.Session, has_color: Bool = true }

fn Game.new(size: (Int, Int) = (80, 24)) -> Game {
  Game { app: App.new(2), session: ui.Session.new(size) }
}

fn Game.screen(edit self) -> Text {
  @session
    .render((edit provider) => with ui.View = edit provider { show(edit @app, @has_color) })
    .text()
}

fn Game.type_in(edit self, keys: Str) -> Text {
  @session.send_keys(keys)
  @screen()
}

fn Game.wait(edit self, ticks: Int) {
  for _ in 0..ticks {
    @session.advance(40ms)
    _ = @screen()
  }
}

test "the clock runs only while surfing" {
  var game = Game.new((20, 8))
  game.wait(15)
  _ = game.type_in(" ")
  game.wait(10)
  _ = game.type_in("p")
  game.wait(15)
  expect game.app.heat.ticks_left == 6000 - 10

  _ = game.type_in(each("p", " "))
  game.wait(15)
  expect game.app.heat.ticks_left == 6000 - 25
}

test "a short pause isn't played when it ends" {
  var game = Game.new((20, 8))
  _ = game.type_in(" ")
  game.wait(10)
  _ = game.type_in("p")
  game.wait(5)
  _ = game.type_in("p")
  game.wait(1)
  expect game.app.heat.ticks_left == 6000 - 11
}

type Spell = u8 where it <= 9
type Spells = List<Spell> where it.size <= 12

// The spells, in ticks, are spent on the title, and then by turns surfing and paused.
test "the heat gets just the time that's spent surfing, however that's split up" (
  spells: Spells,
  resumes_by_space: Bool,
) {
  var game = Game.new((4, 4)), surfed = 0
  for i, spell in spells {
    game.wait(spell)
    is_surfing = i % 2 == 1
    if is_surfing { surfed += spell }
    expect game.app.heat.ticks_left == 6000 - surfed

    _ = game.type_in(if i == 0 or (resumes_by_space and not is_surfing) { " " } else { "p" })
  }
}

test "the arrows and WASD both paddle" {
  (keys, arrow) = each(
    ("\x1b[A", Arrow.up),
    ("\x1b[B", Arrow.down),
    ("\x1b[C", Arrow.right),
    ("\x1b[D", Arrow.left),
    ("w", Arrow.up),
    ("s", Arrow.down),
    ("d", Arrow.right),
    ("a", Arrow.left),
  )
  var game = Game.new()
  _ = game.type_in(" {keys}")
  expect game.app.heat.player.surfer is :paddling(paddler)
    and paddler.is_paddling()
    and paddler.facing == arrow
}

test "a stray key can't throw away a heat or its results" {
  var game = Game.new()
  _ = game.type_in("n nr")
  expect game.app.reef_number == 3 and game.app.stage is :surfing

  while game.app.stage is :surfing { game.app.tick() }
  _ = game.type_in(" pw")
  expect game.app.stage is :results

  _ = game.type_in("r")
  expect game.app.reef_number == 3
    and game.app.stage is :surfing
    and game.app.heat.ticks_left == 6000
}

test "the title gives the keys, and a pause shows the whole reef" {
  var game = Game.new()
  expect game.screen().contains("JUST AHEAD OF THE BREAK  ·  Reef 2")
  expect game.screen().contains("Space start")
  expect not game.type_in(" ").contains("Space start")
  expect game.type_in("p").contains("Reef 2, paused")
}

// Whether these words are laid over the picture, on a screen of 24 rows with no rival.
fn is_over_picture(words: Str, screen: Str) -> Bool {
  screen.lines()[1..22].any(line => line.contains(words))
}

// README.md gives this as its example.
test "on reef 6, I wait, paddle and stand up, and the wave leaves me with no points" {
  set_time_limit(120s)
  var game = Game { ..Game.new(), app: App.new(6) }
  _ = game.type_in(" ")
  while game.screen().lines()[23] == " Good spot. Wait for the wave to come close." {
    game.app.tick()
  }

  expect game.screen().starts_with(" 3:52 ") and game.screen().lines()[23] == " PADDLE! Hold ↓"

  while not game.app.heat.player.is_riding() {
    game.session.send_keys("\x1b[B")
    game.wait(1)
  }

  while game.app.heat.player.is_riding() { game.app.tick() }

  var screens = List<Text>()
  while game.app.heat.player.surfer is :towed(_) {
    screens.push(game.screen())
    game.app.tick()
  }

  expect screens.size == 5 * 25 and game.app.heat.player.surfer is :paddling(_)
  for tick, screen in screens {
    expect screen.lines()[22] == " The wave left you: 0 points on the card."
    expect is_over_picture("The wave left you", screen) == (tick < 2 * 25)
  }
}

test "a ride that nears the beach ends with its points below the picture, and a callout over it" {
  var heat = heat_with_ride(2)

  // The surfer is held in the channel, where the wave doesn't break.
  while heat.player.is_riding() {
    heat = with_current_ride(heat, ride_worth_368(295.0))
    heat.advance()
  }

  var game = Game { ..Game.new(), app: with_heat(App.new(2), heat, :surfing) }
  expect game.screen().lines()[22] == " Rode it all the way in: 368 points on the card."
  expect is_over_picture(" Rode it all the way in ", game.screen())
}

test "a turn's points are called out" {
  var game = Game.new()
  play_until(edit game.app, app => current_ride(app.heat) is some(ride) and ride.score() > 0)
  scored = current_ride(game.app.heat)?.turns.last() else panic("there's no turn")
  expect game.screen().contains(" {scored.turn.title} +{scored.points()} ")
}

test "a rebound's callout is shown whole, even at 50 by 14" {
  app = with_heat(App.new(1), heat_about_to_cut_back(3), :surfing)
  var game = Game { ..Game.new(each((50, 14), (80, 24))), app, has_color: false }
  game.app.tick()
  expect game.screen().contains(" Cutback +88, rebound ")
}

// Against the club surfer, after a wipeout, a cutback has just scored 2 m behind the edge and under
// the falling lip. It's the first moment on a wave of reef 6 that `is_wanted`, given the strip.
fn game_after_rebound_under_lip(is_wanted: fn(Wave, Int) -> Bool) -> Game {
  var heat = against_rival_after_wipeout(heat_with_ride(6))
  :riding(number, _) = copy heat.player.surfer else panic("a wave was caught")
  pump_for(edit heat, 150)
  loop {
    sea = heat.sea.after_advance()
    on = sea.wave(number)
    ride = ride_about_to_cut_back_behind(2, on)
    if not on.crest_at(ride.x).is_white_water() and is_wanted(on, wave.strip_at(ride.x)) {
      var game = Game {
        ..Game.new(),
        app: with_heat(App.new(6), with_current_ride(heat, ride), :surfing),
      }

      game.app.tick()
      expect current_ride(game.app.heat)?.turns.last()?.points() == some(92)
      return game
    }

    pump_for(edit heat, 1)
  }
}

test "a rebound under a falling lip is called out, with the advice to bank the ride below it" {
  var game = game_after_rebound_under_lip((on, strip) => on.strips[strip + 20].steepness() < 0.7)
  screen = game.screen()
  expect screen.contains(" Cutback +92, rebound ") and not screen.contains("CLOSING OUT!")
  expect screen.lines()[23].trim() == "The lip is falling! Space keeps your points."

  _ = game.type_in(" ")
  expect game.app.heat.player.card.rides == [200 + 92]
}

test "a real closeout comes before the advice to bank a ride, and before a turn's callout" {
  var game = game_after_rebound_under_lip((on, strip) => {
    on.strips[strip - 30..min(strip + 31, wave.strip_count)].all(crest => crest.steepness() > 0.9)
  })

  screen = game.screen()
  expect screen.contains(" CLOSING OUT! Press Space ") and not screen.contains("Cutback")
  expect screen.lines()[23].trim() == "CLOSING OUT! Space to kick out and keep your points."
}

test "the results list every completed ride, and add up the best two" {
  var game = Game.new()
  play_until(edit game.app, app => app.stage is :results)
  rides = game.app.heat.player.card.rides.sorted().reversed()
  screen = game.screen()
  expect rides.size > 2 and rides.all(ride => screen.contains(" {ride} "))
  expect screen.contains("Best two: {rides[0]} + {rides[1]} = {rides[0] + rides[1]}")
}

test "every stage can be drawn at any size, with or without color" {
  set_time_limit(120s)
  var game = Game.new()
  game.has_color = each(true, false)
  if each(false, true) { game.app.next_rival() }
  for stage in 0..5 {
    match stage {
      1 => play_until(
        edit game.app,
        app => current_ride(app.heat) is some(ride) and ride.score() > 99,
      )
      2 => game.app.toggle_pause()
      3 => play_until(edit game.app, app => app.heat.player.surfer is :towed(_))
      4 => play_until(edit game.app, app => app.stage is :results)
      else => {}
    }

    for size in [(0, 0), (1, 1), (1, 30), (90, 3), (3, 4), (40, 12), (80, 24)] {
      game.session.resize(size)
      expect game.screen().lines().size <= size.1
    }

    expect game.screen().contains("▀") == game.has_color
  }
}

test "a heat of mashed keys, which strays all over the reef, is drawn to the end" {
  set_time_limit(120s)
  var game = Game.new((16, 8)), rng = random.new(each(0..4))
  if each(false, true) { game.app = App.new(2, :pro) }
  _ = game.type_in(" ")
  while game.app.stage is not :results {
    key = rng.choice(["w", "a", "s", "s", "d", " "]) else panic("there are keys")
    for _ in 0..rng.below(30) {
      _ = game.type_in(key)
      for _ in 0..14 { game.app.tick() }
    }
  }

  expect game.app.heat.player.card.total()
    == game.app.heat.player.card.rides.sorted().last_items(2).sum()
}

test "with Caps Lock on, the letter keys still paddle, pause, restart and move on" {
  (key, arrow) = each(("W", Arrow.up), ("A", Arrow.left), ("S", Arrow.down), ("D", Arrow.right))
  var game = Game.new()
  _ = game.type_in(" {key}")
  expect game.app.heat.player.surfer is :paddling(paddler)
    and paddler.is_paddling()
    and paddler.facing == arrow

  expect game.type_in("P").contains("Reef 2, paused")
  expect not game.type_in("P").contains("paused")

  for (keys, reef_number, stage) in [("R", 2, Stage.surfing), ("N", 3, Stage.title)] {
    while game.app.stage is :surfing { game.app.tick() }
    _ = game.type_in(keys)
    expect game.app.reef_number == reef_number and game.app.stage == stage
  }
}

// What a key does to the game: the screen after it, the surfer, and whether it quit.
fn outcome(take app: App, key: Char) -> (Text, Surfer, Bool) {
  var game = Game { app, session: ui.Session.new((40, 8)) }
  _ = game.screen()
  screen = game.type_in("{key}")
  (screen, game.app.heat.player.surfer, game.session.has_quit())
}

test "at every stage, every capital does just what its small letter does" {
  var app = App.new(2)
  stage = each(Stage.all)
  if stage is not :title { app.press_space() }
  if stage is :paused { app.toggle_pause() }
  while app.stage != stage { app.tick() }

  for letter in "abcdefghijklmnopqrstuvwxyz".chars {
    expect outcome(app, letter.upper_ascii()) == outcome(app, letter)
  }
}

test "the title names the rival, v steps through them, n keeps it, and the heat starts level" {
  var game = Game { ..Game.new(), app: App.new(7, :club) }
  expect game.screen().contains("Rival: club") and game.screen().contains("priority")
  for name in ["pro", "none", "novice", "club", "pro"] {
    expect game.type_in("v").contains("Rival: {name} ")
  }

  expect game.type_in("n").contains("Reef 8") and game.screen().contains("Rival: pro")
  expect game.type_in(" ").lines()[1] == " Priority rival   Level   Pro 0"
}

test "on reef 7, if I only watch, each rival has its rides and wins, and I have no last ride" {
  (skill, rides, verdict) = each(
    (Skill.novice, "[407, 536, 530, 479, 408, 330]", "The rival wins by 1066 to 0."),
    (Skill.club, "[793, 868, 784, 710, 749, 673, 643]", "The rival wins by 1661 to 0."),
    (Skill.pro, "[942, 923, 903, 934, 817, 822]", "The rival wins by 1876 to 0."),
  )
  var game = Game { ..Game.new(), app: App.new(7, skill) }
  _ = game.type_in(" ")
  while game.app.stage is :surfing { game.app.tick() }
  expect "{contest_of(game.app.heat).rival.card.rides}" == rides

  screen = game.screen()
  expect screen.contains(verdict) and screen.contains("no completed rides")
  expect not screen.contains("Your last ride")
  if skill is :club { expect screen.contains("Its last ride: rode it in, 643") }
}

test "the results wait for the rival's last ride, which can decide the heat" {
  (ending, score, verdict, last_ride) = each(
    (Ending.kicked_out, 451, "The rival wins by 1051 to 1050.", "kicked out, 451"),
    (Ending.rode_in, 450, "You win on best ride, 700 to 600.", "rode it in, 450"),
    (Ending.wiped_out, 451, "You win by 1050 to 1000.", "wiped out, 451 lost"),
  )
  var heat = with_both_scores(heat_with_crest_at(66.0, holder: :rival), [700, 350], [600, 400])
  catch_wave(edit heat, :rival)
  var game = Game {
    ..Game.new(),
    app: with_heat(App.new(1, :club), with_ticks_left(heat, 0), :surfing),
  }

  game.wait(20)
  expect game.screen().contains("Rival needs 451") and game.screen().contains("Time's up")

  game.app = with_heat(game.app, with_rival_finished(game.app.heat, ending, score), :surfing)
  game.wait(1)
  expect game.screen().contains(verdict) and game.screen().contains("Its last ride: {last_ride}")

  // Choosing the next rival leaves this one on show.
  screen = game.type_in("v")
  expect screen.contains(verdict)
    and screen.contains("Club: 600 + ")
    and screen.contains("Next rival: pro")
}

test "my wipeout after the horn is on the results, beside the rival's last ride" {
  var heat = with_both_scores(heat_with_crest_at(66.0, holder: :player), [636, 689], [600])
  catch_wave(edit heat, :player)
  heat = with_rival_finished(with_ticks_left(heat, 0), :kicked_out, 400)
  app = with_heat(App.new(1, :club), with_player_finished(heat, :wiped_out, 551), :surfing)
  var game = Game { ..Game.new(each((50, 14), (80, 24))), app }
  game.app.tick()
  screen = game.screen()
  for line in [
    "TIME  ·  Reef 1",
    "You: 689 + 636 = 1325",
    "Your last ride: wiped out, 551 lost",
    "Its last ride: kicked out, 400",
    "r this reef again    n another reef    q quit",
  ] {
    expect screen.contains(line)
  }
}

test "alone, the results say how my last ride ended, however long ago, if I caught a wave" {
  has_ridden = each(true, false)
  var heat = with_ticks_left(Heat.new(2), 20 * 25), game = Game.new()
  if has_ridden { heat = with_player_finished(heat, :kicked_out, 412) }
  game.app = with_heat(game.app, heat, :surfing)
  while game.app.stage is :surfing { game.app.tick() }
  expect game.screen().contains("Your last ride: kicked out, 412") == has_ridden
  expect game.screen().contains("last ride") == has_ridden
}

test "at 50 by 14 and above, the title keeps its keys and cuts off no words" {
  var game = Game {
    ..Game.new((each(50, 67, 68, 80), each(14, 19, 20, 24))),
    app: App.new(4294967295, :novice),
  }

  screen = game.screen()
  expect screen.contains("JUST AHEAD OF THE BREAK  ·  Reef 4294967295")
  expect overlay.has_all_instructions(screen)
  expect screen.contains("Rival: novice (v to change)")
  expect screen.contains("Space start    n another reef    q quit")
}

// A heat has fewer than 22 waves.
test "at 50 by 14, the results keep their keys and every ride, however the waves were shared" {
  (my_count, rivals_count) = each((21, none), (0, some(21)), (21, some(1)), (9, some(12)))
  (mine, rivals) = (
    List.filled_by(my_count, i => Size(1000 + i)),
    List.filled_by(rivals_count else 0, i => Size(2000 + i)),
  )
  heat = if rivals_count is none {
    with_player_scores(Heat.new(2), mine)
  } else {
    with_rival_finished(with_both_scores(Heat.new(2, :novice), mine, rivals), :wiped_out, 1234)
  }

  var game = Game {
    ..Game.new((50, 14)),
    app: with_heat(App.new(4294967295, :novice), heat, :results),
  }

  screen = game.screen()
  expect screen.contains("TIME  ·  Reef 4294967295")
  expect (mine + rivals).all(ride => screen.contains(" {ride}"))
  expect screen.contains("Its last ride: wiped out, 1234 lost") == (rivals_count is not none)
  expect screen.contains("Next rival: novice (v to change)")
  expect screen.contains("r this reef again    n another reef    q quit")
}

test "at 50 by 14, the results give each surfer's last ride, however it ended and after any cards" {
  set_time_limit(120s)
  (ending, words) = each(
    (Ending.kicked_out, "kicked out, 1234"),
    (Ending.left_behind, "left behind, 1234"),
    (Ending.rode_in, "rode it in, 1234"),
    (Ending.wiped_out, "wiped out, 1234 lost"),
  )
  has_rival = each(false, true)
  start = App.new(4294967295, if has_rival { :novice } else { none })
  var game = Game.new((50, 14))

  // These are the rides before the last, and the two share every wave of the heat.
  for my_count in 0..=20 {
    mine = List.filled_by(my_count, i => Size(1000 + i))
    rivals = List.filled_by(if has_rival { 20 - my_count } else { 0 }, i => Size(2000 + i))
    heat = if has_rival {
      with_rival_finished(with_both_scores(start.heat, mine, rivals), ending, 1234)
    } else {
      with_player_scores(start.heat, mine)
    }

    game.app = with_heat(start, with_player_finished(heat, ending, 1234), :results)
    screen = game.screen()
    expect screen.contains("Your last ride: {words}")
    expect screen.contains("Its last ride: {words}") == has_rival
    expect screen.contains("TIME  ·  Reef 4294967295")
    expect (mine + rivals).all(ride => screen.contains(" {ride}"))
    expect screen.contains("r this reef again    n another reef    q quit")
  }
}

test "with nine rides each, the results lose the blank line under the verdict at 14 rows, not 15" {
  (rows, under_verdict) = each((15, ""), (14, "You: 900 + 100 = 1000"))
  var heat = with_both_scores(Heat.new(2, :club), List.filled(8, 100), List.filled(8, 100))
  heat = with_rival_finished(with_player_finished(heat, :kicked_out, 900), :kicked_out, 800)
  var game = Game { ..Game.new((50, rows)), app: with_heat(App.new(2, :club), heat, :results) }
  lines = game.screen().lines().map(line => "{line.replace("▀", "").trim()}")
  expect lines[..4] == ["TIME  ·  Reef 2", "", "You win by 1000 to 900.", under_verdict]
  expect lines[rows - 4..] == [
    "Its last ride: kicked out, 800",
    "",
    "Next rival: club (v to change)",
    "r this reef again    n another reef    q quit",
  ]
}
