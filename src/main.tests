// These tests run the real main on a fake terminal. Time is simulated, so waiting takes no time.
import sockets { FakeSignals }
import system { FakeEnv, FakeLog, FakeStdin, FakeStdout }
import unix { FakeTerminal }
import extra/tui
import ./app { play_until }
import ./coach
import ./competitor { Action }
import ./contest { contest_of }
import ./follower { actions_for, perform }
import ./heat { Heat, current_ride }
import ./timing { tick_time }

with Env = FakeEnv.new(),
  Log = FakeLog.new(),
  Signals = FakeSignals.new(),
  Stdin = FakeStdin { input: [], stays_open: true },
  Stdout, Console = FakeStdout.new(),
  Terminal = FakeTerminal.new()

test "q quits, and the terminal is put back" {
  // If the q were lost, the program would rightly keep running.
  run_as_written()
  Stdin.after(1s, " ")
  Stdin.after(2s, "q")
  expect main() == 0 and Terminal.mode is :normal
  expect Stdout.out.contains(": 0 points\n")
}

test "a capital Q quits, and prints the total" {
  run_as_written()
  Stdin.after(1s, " Q")
  Stdin.after(2s, "\x03")  // This ends the test if the Q doesn't.
  expect main() == 0 and Stdout.out.ends_with(": 0 points\n")
}

test "Ctrl-C isn't a success" {
  run_as_written()
  Stdin.after(1s, "\x03")
  expect main() == 130
}

test "Ctrl-C in a heat prints both totals" {
  run_as_written()
  Env.arguments = ["6", "--rival", "pro"]
  Stdin.after(1s, " ")
  Stdin.after(2s, "\x03")
  expect main() == 130 and Stdout.out.ends_with("Reef 6: 0 points, pro 0\n")
}

test "the terminal is put back after SIGTERM" {
  run_as_written()  // If the signal were lost, the program would rightly keep running.
  Signals.after(1s, :term)
  _ = main()
  expect Terminal.mode is :normal and Signals.exit_signal == :term
}

test "it says so if there's no terminal" {
  Terminal.attached = false
  expect main() == 1 and Log.lines.any(line => line.contains("can't use the terminal"))
}

test "a number chooses the reef" {
  run_as_written()
  Env.arguments = ["4294967294"]
  Stdin.after(1s, "nq")
  expect main() == 0 and Stdout.out.contains("Reef 4294967295: 0 points")
}

test "the reef after the last is reef 0" {
  run_as_written()
  Env.arguments = ["4294967295"]
  Stdin.after(1s, "n")
  Stdin.after(2s, "q")
  expect main() == 0 and Stdout.out.ends_with("Reef 0: 0 points\n")
  expect Stdout.out.contains("·  Reef 0")
}

test "with no number, each run has a reef of its own" {
  run_as_written()
  var last_lines = Set<Text>()
  for _ in 0..4 {
    Stdout.out.clear()
    Stdin.after(1s, "q")
    expect main() == 0
    last_lines.add("{Stdout.out.utf8_lossy().cut_last('R').1 else ""}")
  }

  expect last_lines.size > 1
}

test "a reef that isn't a number in range is refused" {
  Env.arguments = [each("pipeline", "-1", "4294967296")]
  expect main() == 2
}

test "v changes the rival, n keeps it, and its total is printed on the way out" {
  run_as_written()
  (keys, line) = each(
    ("q", "Reef 7: 0 points, club 0\n"),
    ("vn q", "Reef 8: 0 points, pro 0\n"),
    ("VVn q", "Reef 8: 0 points\n"),
    ("vvv vpvq", "Reef 7: 0 points, novice 0\n"),
  )
  Env.arguments = ["7", "--rival", "club"]
  Stdin.after(1s, keys)
  expect main() == 0 and Stdout.out.ends_with(line)
}

test "any other rival is refused, without taking over the screen" {
  Env.arguments = ["7", "--rival", each("ace", "none", "Pro", "")]
  expect main() == 2 and Stdout.out.is_empty() and Log.lines.any(line => line.contains("--rival"))
}

test "the line on the way out is for the heat that was surfed, whatever is chosen on its results" {
  var app = App.new(7, :club)
  play_until(edit app, now => now.stage is :results)
  app.next_rival()
  (mine, rivals) = (app.heat.player.card.total(), contest_of(app.heat).rival.card.total())
  expect 0 < mine and 0 < rivals and mine != rivals
  expect parting_line(app) == "Reef 7: {mine} points, club {rivals}"
}

table key_for(action: Action) -> Str {
  :press(:up)    => "w"
  :press(:down)  => "s"
  :press(:left)  => "a"
  :press(:right) => "d"
  :kick_out      => " "
}

// Follows the advice, but kicks out of a ride that's worth `target`. Returns the keys for that.
fn make_move(edit heat: Heat, target: Int) -> Text {
  actions: List<Action> = if current_ride(heat) is some(ride) and ride.score() >= target {
    [:kick_out]
  } else {
    actions_for(coach.advice(heat), heat.player.surfer)
  }

  for action in actions { perform(edit heat, action) }
  actions.map(action => key_for(action)).join("")
}

test "the total of the best two rides is printed on the way out, without the ride under way" {
  run_as_written()
  set_time_limit(120s)
  Env.arguments = ["2"]
  (Terminal.columns, Terminal.rows) = (8, 4)

  // A heat is played here, and its keys are typed into the program between the same ticks.
  var heat = Heat.new(2), now = 1s + tick_time / 2
  Stdin.after(1s, " ")
  targets = [60, 1, 120, 999]
  while heat.player.card.rides.size < 3 or (current_ride(heat)?.score() else 0) < 60 {
    if heat.is_over() { panic("the heat ended first") }
    keys = make_move(edit heat, targets[heat.player.card.rides.size])
    if keys != "" { Stdin.after(now, keys) }
    for _ in 0..4 { heat.advance() }
    now += tick_time * 4
  }

  Stdin.after(now, "q")
  [second, worst, best] = heat.player.card.rides else panic("there are three rides")
  expect 0 < worst < second < best
  expect main() == 0 and Stdout.out.ends_with("Reef 2: {best + second} points\n")
}

// The rows of the picture on reef 6 at 3:57, on a terminal with these variables.
fn picture_under(variables: [(Text, Text)], is_paused: Bool) -> List<Text> {
  Env.arguments = ["6"]
  Env.vars = Map.of_pairs(variables)
  Stdout.out.clear()
  Stdin.after(1s, " ")
  Stdin.after(4020ms, if is_paused { "p" } else { "" })
  Stdin.after(4030ms, "q")
  expect main() == 0

  // This stops short of leaving the full screen.
  var screen = tui.Pane.new(80, 24, 0)
  _ = screen.push(Stdout.out.cut_bytes("\x1b[?1049l").0)
  lines = screen.frame(0).text().lines().map(line => "{line}")
  expect lines[0].starts_with(" 3:57 ")
  copy lines[1..22]
}

test "on reef 6 with no color, a line of ~ crosses each chart above my mark" {
  run_as_written()
  (is_paused, left) = each((false, 60), (true, 0))
  rows = picture_under([("TERM", "xterm-256color"), ("NO_COLOR", "1")], is_paused)
    .map(row => row.pad_end(80).char_list())
  my_row = rows.find_where(row => row[left..].has('█')) else panic("I'm not on the chart")
  for column in left..80 { expect rows[..my_row].any(row => row[column] == '~') }
}

test "on reef 6 with 16 colors, the view and the charts are as they are with none" {
  run_as_written()
  is_paused = each(false, true)
  expect picture_under([("TERM", "xterm")], is_paused)
    == picture_under([("TERM", "xterm"), ("NO_COLOR", "1")], is_paused)
}

test "any terminal gets pixels if it has 256 colors or more, and the same characters if it hasn't" {
  run_as_written()
  (term, colorterm, has_enough) = each(
    ("xterm", "truecolor", true),
    ("xterm-256color", "", true),
    ("tmux-256color", "", true),
    ("screen-256color", "", false),  // Outside tmux, this is only ever sent 16 colors.
    ("screen", "", false),
    ("linux", "", false),
    ("vt100", "", false),
  )
  shown = picture_under([("TERM", term), ("COLORTERM", colorterm)], is_paused: false)
  in_characters = picture_under([("TERM", term), ("NO_COLOR", "1")], is_paused: false)
  expect if has_enough {
    shown.any(row => row.contains("▀")) and not shown.any(row => row.contains("~"))
  } else {
    shown == in_characters
  }
}
