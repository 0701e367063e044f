// Plays the built program, PROGRAM, on a terminal of its own: it catches a wave and kicks out,
// first alone and then against a rival.
import exec
import net
import settings
import tasks
import extra/tui

// Plays the program's output on `screen`, which is a terminal emulator, until that shows `text`.
// Meanwhile it paddles as the screen advises.
fn wait_for(terminal: net.Conn, edit screen: tui.Pane, text: Str) {
  var last_stroke = Clock.monotonic()
  loop {
    shown = screen.frame(0).text()
    if shown.contains(text) { return }
    if Clock.monotonic() - last_stroke > 100ms {
      if shown.contains("PADDLE!") or shown.contains("Paddle in") { terminal.add("\x1b[B".bytes) }
      if shown.contains("Paddle out") { terminal.add("\x1b[A".bytes) }
      last_stroke = Clock.monotonic()
    }

    output = tasks.limit_waits(10s, () => terminal.next()) catch _ { none }
    _ = screen.push(output else panic("it didn't show {text}, but {shown}"))
  }
}

fn play(with_rival: Bool, last_line: Str) {
  program = settings.program("PROGRAM") else panic("PROGRAM isn't set")
  options = exec.Start {
    input: :terminal,
    output: :terminal,
    rows: 24,
    columns: 80,
    input_permit: exec.any_input(),
  }

  :started(child) = exec.start("{program} 6", options) else panic("it didn't start")
  terminal = Exec.stream(child, :input) else panic("it has no terminal")
  var screen = tui.Pane.new(80, 24, 0)
  wait_for(terminal, edit screen, "JUST AHEAD OF THE BREAK")
  if with_rival {
    terminal.add("vvv".bytes)
    wait_for(terminal, edit screen, "Rival: pro")
  }

  terminal.add(" ".bytes)
  wait_for(terminal, edit screen, "Balance")
  terminal.add(" ".bytes)
  wait_for(terminal, edit screen, "Kicked out: 0 points on the card")
  terminal.add("q".bytes)
  wait_for(terminal, edit screen, last_line)

  // Read to the end, since it can't end while the terminal's buffer is full.
  while tasks.limit_waits(10s, () => terminal.next()) is not none {}
  if not exec.wait_for_end(child) is :exited(0) { panic("it didn't end cleanly") }
}

fn main() {
  play(with_rival: false, "Reef 6: 0 points")
  play(with_rival: true, "Reef 6: 0 points, pro ")
}
