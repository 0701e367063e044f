// A game on a terminal that isn't there.
type Game { app: App, session: ui.Session, has_color: Bool = true }

fn Game.new(size: (Int, Int) = (80, 24)) -> Game {
  Game { app: App.new(2), session: ui.Session.new(size) }
}

fn Game.screen(edit self) -> Text {
  @session
    .render((edit provider) => with ui.View = edit provider { show(edit @app, @has_color) })
    .text()
}

fn Game.type_in(edit self, keys: Str) -> Text {
  @session.send_keys(keys)
  @screen()
}

fn Game.wait(edit self, ticks: Int) {
  for _ in 0..ticks {
    @session.advance(40ms)
    _ = @screen()
  }
}

test "the clock runs only while surfing" {
  var game = Game.new((20, 8))
  game.wait(15)
  _ = game.type_in(" ")
  game.wait(10)
  _ = game.type_in("p")
  game.wait(15)
  expect game.app.heat.ticks_left == 6000 - 10

  _ = game.type_in(each("p", " "))
  game.wait(15)
  expect game.app.heat.ticks_left == 6000 - 25
}

test "the arrows and WASD both paddle" {
  (keys, arrow) = each(
    ("\x1b[A", Arrow.up),
    ("\x1b[B", Arrow.down),
    ("\x1b[C", Arrow.right),
    ("\x1b[D", Arrow.left),
    ("w", Arrow.up),
    ("s", Arrow.down),
    ("d", Arrow.right),
    ("a", Arrow.left),
  )
  var game = Game.new()
  _ = game.type_in(" {keys}")
  expect game.app.heat.surfer is :paddling(paddler)
    and paddler.is_paddling()
    and paddler.facing == arrow
}

test "a stray key can't throw away a heat or its results" {
  var game = Game.new()
  _ = game.type_in("n nr")
  expect game.app.reef_number == 3 and game.app.stage is :surfing

  while game.app.stage is :surfing { game.app.tick() }
  _ = game.type_in(" pw")
  expect game.app.stage is :results

  _ = game.type_in("r")
  expect game.app.reef_number == 3
    and game.app.stage is :surfing
    and game.app.heat.ticks_left == 6000
}
