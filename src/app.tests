import ./coach { follow_advice }

// Starts or resumes the heat, and follows the advice.
pub fn play_until(edit app: App, is_done: fn(App) -> Bool) {
  app.stage = :surfing
  while not is_done(app) {
    if app.stage is :results { panic("the heat ended first") }
    follow_advice(edit app.heat)
    for _ in 0..4 { app.tick() }
  }
}

test "the camera keeps up with the surfer for a whole heat" {
  var app = App.new(each(2, 6))
  play_until(edit app, now => {
    (x, y) = now.heat.position()
    if (x - now.camera.x).abs() > 16.0 or (y - now.camera.y).abs() > 20.0 { panic("out of sight") }
    now.stage is :results
  })

  expect app.track.is_empty()
}
