// Words that are laid over the picture. A panel is a box, for the title or the results, and a
// banner is one line, such as the points for a turn.
import extra/tui { Frame, Style }
import ./app { App }
import ./coach
import ./competitor { Competitor }
import ./contest { Contest }
import ./gauges { last_ride_summary, rival_title, tow_headline }
import ./scoring { Scorecard }

const panel_style = Style { color: :rgb(235, 245, 250), background: :rgb(4, 20, 48) }
const heading_style = Style { ..panel_style, color: :rgb(255, 220, 80), bold: true }

const instructions: List<Text> = [
  "Sit just outside where the wave will break: pale water",
  "is shallow, and yellow marks where the last one broke.",
  "",
  "Paddle   arrows or WASD. Hold ↓ to catch the wave.",
  "Ride     ↓ drops for pace, ↑ climbs, ← → cut back.",
  "Finish   Space kicks out. A wipeout scores nothing.",
  "",
  "Turns score more near the breaking edge.",
  "Your best two rides in four minutes count.",
  "",
  "A rival, in violet or drawn as R, tries to beat your total.",
  "Only one of you can ride each wave. The rival has priority first.",
  "With priority, paddle in within 12 m of a wave to call it yours.",
  "Catch a wave, or let a called one pass, and you hand priority over.",
  "End a tow while the other is riding or being towed, and you take it.",
]

// With these, the title fits in 50 by 14.
const brief_instructions: List<Text> = [
  "Paddle  arrows or WASD. Hold ↓ to catch a wave.",
  "Ride    ↓ drops, ↑ climbs, ← → cut back.",
  "Finish  Space kicks out. A wipeout scores 0.",
  "Turn near the break. Your best two rides count.",
  "",
  "Beat the rival. Only one of you gets each wave.",
  "With priority, paddle in to call a wave yours.",
  "Catch it or let it pass, and priority goes over.",
  "The first back from a tow takes priority.",
]

const callout_seconds = 1.2

// The results list this many rides on a line.
const rides_per_line = 8

// The title and the results, which may take the whole screen.
pub fn draw_panel(edit frame: Frame, app: App) {
  match app.stage {
    :title => draw_title(edit frame, app)
    :results => draw_results(edit frame, app)
    :surfing | :paused => {}
  }
}

fn draw_title(edit frame: Frame, app: App) {
  keys: List<Text> = ["", "Rival: {rival_choice(app)}", "Space start    n another reef    q quit"]
  lines = if fits(instructions + keys, frame) { instructions } else { brief_instructions }
  put_panel(edit frame, "JUST AHEAD OF THE BREAK  ·  Reef {app.reef_number}", lines + keys)
}

fn draw_results(edit frame: Frame, app: App) {
  keys: List<Text> = [
    "",
    "Next rival: {rival_choice(app)}",
    "r this reef again    n another reef    q quit",
  ]
  var lines = if app.heat.contest is some(contest) {
    results_against(app.heat.player, contest)
  } else {
    results_alone(app.heat.player)
  }

  // The fullest results need 15 rows, and have to fit in 14 without losing a ride or the keys. So
  // the blank line among them goes, and those under the heading and above the keys stay.
  if not fits(lines + keys, frame) { lines.retain(line => not line.is_empty()) }

  put_panel(edit frame, "TIME  ·  Reef {app.reef_number}", lines + keys)
}

fn rival_choice(app: App) -> Text { "{app.chosen_rival?.name else "none"} (v to change)" }

// `center` is the column that the surfer is in.
pub fn draw_banner(edit frame: Frame, app: App, center: Int) {
  match app.stage {
    :title | :results => {}
    :paused => put_banner(
      edit frame,
      frame.columns / 2,
      frame.rows - 1,
      "Reef {app.reef_number}, paused. Space carries on.",
    )
    :surfing => if callout(app) is some(words) {
      put_banner(edit frame, center, frame.rows / 7, words)
    }
  }
}

fn callout(app: App) -> Text? {
  if app.heat.player.surfer is :towed(tow) and not tow.is_moving() {
    return "{tow_headline(app.heat.player.ride_before_tow().ending)}"
  }

  :riding(_, ride) = app.heat.player.surfer else return none
  if coach.advice(app.heat) is :closing_out { return "CLOSING OUT! Press Space" }
  if ride.seconds_since_turn > callout_seconds { return none }
  scored = try ride.turns.last()
  "{scored.turn.title} +{scored.points()}{if scored.is_rebound() { ", rebound" } else { "" }}"
}

fn results_alone(player: Competitor) -> List<Text> {
  card = player.card
  heading: List<Text> = ["Completed rides:{if card.rides.is_empty() { " none" } else { "" }}"]
  heading + ride_lines(card) + ["", "Best two: {best_two(card)}"] + last_ride_lines("Your", player)
}

fn results_against(player: Competitor, contest: Contest) -> List<Text> {
  var lines: List<Text> = [verdict(player.card, contest.rival.card), ""]
  for (name, whose, surfer) in [
    ("You", "Your", player),
    (rival_title(contest.tactics.skill), "Its", contest.rival),
  ] {
    lines.push("{name}: {best_two(surfer.card)}")
    if surfer.card.rides.is_empty() { lines.push("  no completed rides") }
    lines += ride_lines(surfer.card) + last_ride_lines(whose, surfer)
  }

  lines
}

// The results come up at once, so this is the only sight of a ride that ends after the horn.
fn last_ride_lines(whose: Str, surfer: Competitor) -> List<Text> {
  ride = surfer.last_ride else return []
  ["{whose} last ride: {last_ride_summary(ride)}"]
}

fn verdict(mine: Scorecard, rivals: Scorecard) -> Text {
  if mine.beats(rivals) { return "You win {margin(mine, rivals)}." }
  if rivals.beats(mine) { "The rival wins {margin(rivals, mine)}." } else { "It's a draw." }
}

fn margin(winner: Scorecard, loser: Scorecard) -> Text {
  if winner.total() == loser.total() { return "on best ride, {winner.best} to {loser.best}" }
  "by {winner.total()} to {loser.total()}"
}

fn ride_lines(card: Scorecard) -> List<Text> {
  card.rides.chunks(rides_per_line).map(rides => rides.map(ride => "{ride}".pad_start(5)).join(" "))
}

fn best_two(card: Scorecard) -> Text { "{card.best} + {card.second_best} = {card.total()}" }

// Whether a panel has room for these lines, below its heading and a blank line.
fn fits(lines: [Text], frame: Frame) -> Bool {
  lines.size + 2 <= frame.rows and lines.all(line => line.char_count() <= frame.columns)
}

// A box in the middle of the frame.
fn put_panel(edit frame: Frame, heading: Str, lines: [Text]) {
  var width = heading.char_count()
  for line in lines { width = max(width, line.char_count()) }

  left = max((frame.columns - width) / 2, 0)
  top = max((frame.rows - lines.size - 2) / 2, 0)
  for row in top - 1..top + lines.size + 3 {
    frame.put(left - 2, row, " ".repeat(width + 4), panel_style)
  }

  frame.put(left, top, heading, heading_style)
  for index, line in lines { frame.put(left, top + 2 + index, line, panel_style) }
}

fn put_banner(edit frame: Frame, center: Int, row: Int, words: Str) {
  frame.put(center - words.char_count() / 2 - 1, row, " {words} ", heading_style)
}
