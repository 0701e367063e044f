// What the screen shows, and what each key does.
import extra/term_ui as ui
import extra/tui { Frame, Key }
import ./app { App }
import ./overlay
import ./chart
import ./figure
import ./gauges
import ./paddler { Arrow }
import ./picture { Picture }
import ./scene
import ./timing { tick_time }

table arrow_for(key: Key) -> Arrow? {
  :up or :char('w')    => :up
  :down or :char('s')  => :down
  :left or :char('a')  => :left
  :right or :char('d') => :right
  else                 => none
}

// Caps Lock and Shift both send a capital, with no modifier.
fn without_capital(key: Key) -> Key {
  if key is :char(letter) { :char(letter.lower_ascii()) } else { key }
}

// This runs again after every key or timer, so it changes the state only inside a handler.
pub fn show(edit app: App, has_color: Bool) {
  ui.intercept_keys(event => {
    :key(key, :plain) = event else return false
    match without_capital(key) {
      :char(' ') => app.press_space()
      :char('p') => app.toggle_pause()
      :char('r') => app.surf_again()
      :char('n') => app.next_reef()
      :char('v') => app.next_rival()
      :char('q') => ui.quit()
      other => app.press(arrow_for(other) else return false)
    }

    true
  })

  if app.stage is :surfing and ui.every("tick", tick_time) { app.catch_up(ui.elapsed()) }

  ui.canvas((edit frame) => draw(edit frame, app, has_color))
}

fn draw(edit frame: Frame, app: App, has_color: Bool) {
  rows_above = gauges.rows_above(app.heat)
  var sea = Frame.new((frame.columns, frame.rows - rows_above - gauges.rows_below))
  draw_sea(edit sea, app, has_color)
  overlay.draw_banner(edit sea, app, center: (sea.columns - chart_columns(sea)) / 2)
  frame.put_frame(0, rows_above, sea)
  overlay.draw_panel(edit frame, app)
  if app.stage is :surfing | :paused { gauges.draw(edit frame, app.heat) }
}

// The close-up chart takes a quarter of the width, on the right.
fn chart_columns(frame: Frame) -> Size { frame.columns / 4 }

fn draw_sea(edit frame: Frame, app: App, has_color: Bool) {
  if app.stage is :paused {
    var whole = Picture.new(frame.columns, frame.rows)
    chart.draw_whole(edit whole, app.heat)
    return whole.show(edit frame, 0, has_color)
  }

  var nearby = Picture.new(chart_columns(frame), frame.rows)
  chart.draw_nearby(edit nearby, app.heat)
  nearby.show(edit frame, frame.columns - nearby.width, has_color)

  var outlook = Picture.new(max(frame.columns - nearby.width - 1, 0), frame.rows)
  lens = app.camera.lens_for(outlook)
  scene.draw(edit outlook, app.heat.sea, lens)
  figure.draw(edit outlook, app.heat, app.track, lens)
  outlook.show(edit frame, 0, has_color)
}
