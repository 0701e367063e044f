// Words that are laid over the picture: the title, the results, and the points for a turn.
import extra/tui { Frame, Style }
import ./app { App }
import ./coach
import ./gauges { ending_words }
import ./scoring { Scorecard }

const card_style = Style { color: :rgb(235, 245, 250), background: :rgb(4, 20, 48) }
const heading_style = Style { ..card_style, color: :rgb(255, 220, 80), bold: true }

const instructions: List<Text> = [
  "Sit just outside where the wave will break: pale water",
  "is shallow, and yellow marks where the last one broke.",
  "",
  "Paddle   arrows or WASD. Hold ↓ to catch the wave.",
  "Ride     ↓ drops for pace, ↑ climbs, ← → cut back.",
  "Finish   Space kicks out. A wipeout scores nothing.",
  "",
  "Turns score more near the breaking edge.",
  "Your best two rides in four minutes count.",
  "",
  "Space start    n another reef    q quit",
]

const callout_seconds = 1.2

// The results list this many rides on a line.
const rides_per_line = 8

// `center` is the column that the surfer is in.
pub fn draw(edit frame: Frame, app: App, center: Int) {
  match app.stage {
    :title => card(edit frame, "JUST AHEAD OF THE BREAK  ·  Reef {app.reef_number}", instructions)
    :results => card(edit frame, "TIME  ·  Reef {app.reef_number}", results(app.heat.player.card))
    :paused => banner(
      edit frame,
      frame.columns / 2,
      frame.rows - 1,
      "Reef {app.reef_number}, paused. Space carries on.",
    )
    :surfing => if callout(app) is some(words) { banner(edit frame, center, frame.rows / 7, words) }
  }
}

fn callout(app: App) -> Text? {
  if app.heat.player.surfer is :towed(tow) and not tow.is_moving() {
    return "{ending_words(tow.ending)}"
  }

  :riding(_, ride) = app.heat.player.surfer else return none
  if coach.advice(app.heat) is :kick_out { return "CLOSING OUT! Press Space" }
  if ride.seconds_since_turn > callout_seconds { return none }
  scored = try ride.turns.last()
  "{scored.turn.title} +{scored.points()}"
}

fn results(scores: Scorecard) -> List<Text> {
  var lines: List<Text> = ["Completed rides:{if scores.rides.is_empty() { " none" } else { "" }}"]
  for rides in scores.rides.chunks(rides_per_line) {
    lines.push(rides.map(ride => "{ride}".pad_start(5)).join(" "))
  }

  lines + [
    "",
    "Best two: {scores.best} + {scores.second_best} = {scores.total()}",
    "",
    "r this reef again    n another reef    q quit",
  ]
}

// A box in the middle of the frame.
fn card(edit frame: Frame, heading: Str, lines: [Text]) {
  var width = heading.char_count()
  for line in lines { width = max(width, line.char_count()) }

  left = max((frame.columns - width) / 2, 0)
  top = max((frame.rows - lines.size - 2) / 2, 0)
  for row in top - 1..top + lines.size + 3 {
    frame.put(left - 2, row, " ".repeat(width + 4), card_style)
  }

  frame.put(left, top, heading, heading_style)
  for index, line in lines { frame.put(left, top + 2 + index, line, card_style) }
}

fn banner(edit frame: Frame, center: Int, row: Int, words: Str) {
  frame.put(center - words.char_count() / 2 - 1, row, " {words} ", heading_style)
}
