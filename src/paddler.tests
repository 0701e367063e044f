// A crest just behind the paddler, nearly ready to break.
const steep_crest = Crest { y: 97.0, depth: 3.0, height: 2.1 }

fn after_paddling(arrow: Arrow, ticks: Int) -> Paddler {
  var paddler = Paddler { x: 150.0, y: 100.0 }
  for _ in 0..ticks {
    paddler.stroke(arrow)
    paddler.advance(none)
  }

  paddler
}

fn catches_after(arrow: Arrow, ticks: Int, crest: Crest) -> Bool {
  Paddler { ..after_paddling(arrow, ticks), y: 100.0 }.catches(crest)
}

test "a wave is caught only after paddling up to speed, towards the beach" {
  expect catches_after(:down, 40, steep_crest)
  expect not catches_after(:down, each(0, 15), steep_crest)
  expect not catches_after(each(:up, :left, :right), 40, steep_crest)
}

test "a wave can't be caught if it's flat, broken, far off or gone by" {
  expect not catches_after(:down, 40, Crest { ..steep_crest, height: 1.2 })
  expect not catches_after(:down, 40, Crest { ..steep_crest, broken_for: 0.0 })
  expect not catches_after(:down, 40, Crest { ..steep_crest, y: each(90.0, 101.0) })
}

test "one stroke moves the board a little, and then it comes to rest" {
  var paddler = Paddler { x: 150.0, y: 100.0 }
  paddler.stroke(:left)
  for _ in 0..200 { paddler.advance(none) }
  expect 147.0 < paddler.x < 148.5 and paddler.y == 100.0 and paddler.x_speed.abs() < 0.01
}

test "each arrow paddles its own way, until the surfer is stopped short of the reef's edge" {
  (arrow, x, y) = each(
    (Arrow.up, 150.0, 10.0),
    (Arrow.down, 150.0, 235.0),
    (Arrow.left, 10.0, 100.0),
    (Arrow.right, 290.0, 100.0),
  )
  paddler = after_paddling(arrow, 3000)
  expect paddler.x == x and paddler.y == y
}

test "a lip that's still in the air doesn't push the surfer" {
  var paddler = Paddler { x: 150.0, y: 100.0 }
  paddler.advance(Crest { ..steep_crest, broken_for: 0.4 })
  expect paddler.y == 100.0
}

test "white water washes the surfer in, and then lets go" {
  var paddler = Paddler { x: 150.0, y: 100.0 }
  var foam = Crest { y: 90.0, depth: 1.5, height: 1.0, broken_for: 2.0 }
  for _ in 0..250 {
    foam.y += wave.speed_in(foam.depth) * tick_seconds
    paddler.advance(foam)
  }

  expect 103.0 < paddler.y < 110.0 and foam.y > paddler.y
}

test "white water pushes a paddler at 0.3 m high, and passes under them at 0.29 m" {
  foam = Crest { y: 97.0, depth: 1.5, height: 0.3, broken_for: 9.0 }
  start = Paddler { ..after_paddling(:up, 40), y: 100.0 }
  var in_calm = copy start, in_low = copy start, in_high = copy start
  in_calm.advance(none)
  in_low.advance(Crest { ..foam, height: 0.29 })
  in_high.advance(foam)
  expect in_high.y > 100.0 and in_high.y_speed.is_near(1.488, 0.001)
  expect in_low == in_calm and in_calm.y < 100.0
}
