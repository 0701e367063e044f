import ./follower { follow_advice }

// Starts or resumes the heat, and follows the advice.
pub fn play_until(edit app: App, is_done: fn(App) -> Bool) {
  app.stage = :surfing
  while not is_done(app) {
    if app.stage is :results { panic("the heat ended first") }
    follow_advice(edit app.heat)
    for _ in 0..4 { app.tick() }
  }
}

pub fn with_heat(take app: App, take heat: Heat, stage: Stage) -> App { App { ..app, heat, stage } }
