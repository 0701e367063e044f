// surf [REEF] [--rival novice|club|pro]
//
// Just Ahead of the Break: a surfing game that fills the terminal.
import cli
import io
import screen_io { ScreenIo }
import terminal
import extra/term_ui as ui
import ./app { App, ReefNumber }
import ./tactics { Skill }
import ./view

// Pick a wave, paddle into it and surf along its breaking edge.
data Options {
  reef: ReefNumber?,  // the number of the reef to surf, which is otherwise random
  rival: Skill?,      // the computer surfer to compete with
}

Options is cli.Cli { reef as "REEF", rival as "--rival" }

// A random reef gets a number that's short enough to remember.
const random_reefs = 10_000

// How long the program has to finish after a signal such as SIGTERM.
const time_to_stop = 5s

// Takes over the terminal, runs the view until it ends, and then puts the terminal back.
fn run_on_screen(edit app: App) -> ui.Ending {
  // With only 16 colors, a wave in deep water would be the same blue as the sea.
  has_color = terminal.palette(:output) is :ansi256 | :true_color
  options = ui.Options { uses_mouse: false }
  (ending, received) = terminal.full_screen(time_to_stop, screen => with ScreenIo = screen.io() {
    ui.run(edit app, options, (edit draft, edit provider) => with ui.View = edit provider {
      view.show(edit draft, has_color)
    })
  })

  // If a signal stopped the program, it exits by that signal once main has returned.
  if received is some(signal) { Signals.exit_with_signal(signal) }
  ending
}

fn parting_line(app: App) -> Text {
  line = "Reef {app.reef_number}: {app.heat.player.card.total()} points"
  contest = app.heat.contest else return line
  "{line}, {contest.tactics.skill.name} {contest.rival.card.total()}"
}

fn main() -> u8 {
  options = cli.read<Options>("surf") catch e { return cli.report(e) }
  var app = App.new(options.reef else ReefNumber(Random.below(random_reefs)), options.rival)
  ending = run_on_screen(edit app) catch e {
    return io.report(1, "surf: can't use the terminal: {e}")
  }

  Console.print(parting_line(app))
  match ending {
    :quit => 0
    :interrupted => 130  // as a shell reports Ctrl-C
  }
}
