// The lines of text around the picture: the score above it, and readings and advice below.
import extra/tui { Frame, Style }
import ./coach
import ./competitor { FinishedRide }
import ./contest { Contest }
import ./curves { ramp }
import ./heat { Heat }
import ./paddler { Paddler, speed_to_catch }
import ./ride { Ending, Ride }
import ./scoring { Scorecard }
import ./sea { Sea }
import ./tactics { Skill }
import ./timing { ticks_per_second }
import ./wave { Wave }

pub fn rows_above(heat: Heat) -> Size {
  if heat.contest is none { 1 } else { 2 }
}

pub const rows_below = 2

const label_style = Style { dim: true }
const value_style = Style { bold: true }
const urgent_style = Style { color: :black, background: :yellow, bold: true }

const bar_length = 8
const pace_of_full_bar = 10.0

// How the player's ride ended. During their tow, it's shown over the picture and below it.
pub table tow_headline(ending: Ending) -> Str {
  :kicked_out  => "Kicked out"
  :left_behind => "The wave left you"
  :rode_in     => "Rode it all the way in"
  :wiped_out   => "WIPEOUT"
}

pub table rival_title(skill: Skill) -> Str {
  :novice => "Novice"
  :club   => "Club"
  :pro    => "Pro"
}

// What follows "last" on the screen: beside the rival's total, and for each surfer on the results.
pub fn last_ride_summary(ride: FinishedRide) -> Text {
  match ride.ending {
    :kicked_out => "kicked out, {ride.score}"
    :left_behind => "left behind, {ride.score}"
    :rode_in => "rode it in, {ride.score}"
    :wiped_out => "wiped out, {ride.score} lost"
  }
}

pub fn draw(edit frame: Frame, heat: Heat) {
  draw_score(edit frame, heat)
  if heat.contest is some(contest) { draw_contest(edit frame, contest, heat.player.card) }

  frame.put(1, frame.rows - 2, "", value_style)
  match heat.player.surfer {
    :paddling(paddler) => paddling_readings(edit frame, paddler, heat.sea)
    :riding(number, ride) => riding_readings(edit frame, ride, heat.sea.wave(number))
    :towed(_) => tow_readings(edit frame, heat.player.ride_before_tow())
  }

  advice = coach.advice(heat)
  frame.put(
    0,
    frame.rows - 1,
    " {advice.words} ",
    if advice.is_urgent { urgent_style } else { Style {} },
  )
}

fn draw_score(edit frame: Frame, heat: Heat) {
  seconds = heat.ticks_left.ceil_div(ticks_per_second)
  clock_style = if seconds <= 30 { urgent_style } else { value_style }
  frame.put(0, 0, " {seconds / 60}:{(seconds % 60).zero_pad(2)} ", clock_style)
  frame.append("  ", value_style)
  card = heat.player.card
  reading(edit frame, "Total", "{card.total()} = {card.best} + {card.second_best}")

  tide = heat.sea.tide().round_to(1)
  trend = if heat.sea.is_tide_rising() { "rising" } else { "falling" }
  reading(edit frame, "Tide", "{if tide < 0.0 { "-" } else { "+" }}{meters(tide.abs())} {trend}")
  frame.append("p pause  q quit", label_style)
}

fn draw_contest(edit frame: Frame, contest: Contest, mine: Scorecard) {
  frame.put(1, 1, "", value_style)
  reading(edit frame, "Priority", if contest.holder is :player { "yours" } else { "rival" })
  frame.append("{standing(mine, contest.rival.card)}   ", value_style)
  frame.append("{rival_title(contest.tactics.skill)} ", label_style)
  frame.append("{contest.rival.card.total()}", value_style)
  if contest.rival.last_ride is some(ride) {
    frame.append(" (last: {last_ride_summary(ride)})", Style {})
  }
}

fn standing(mine: Scorecard, rivals: Scorecard) -> Text {
  if rivals.beats(mine) { return "Needs {mine.needs(rivals)}" }
  if mine.beats(rivals) { "Rival needs {rivals.needs(mine)}" } else { "Level" }
}

fn paddling_readings(edit frame: Frame, paddler: Paddler, sea: Sea) {
  reading(edit frame, "Depth", meters(sea.depth(paddler.x, paddler.y)))
  number = sea.next_wave_at(paddler.x, paddler.y) else return
  next = sea.wave(number)
  crest = next.crest_at(paddler.x)
  reading(
    edit frame,
    "Next",
    "{meters(next.swell)}, breaks at depth {meters(next.breaking_depth())}",
  )
  reading(
    edit frame,
    "Then",
    if sea.waves.get(number + 1) is some(after) { meters(after.swell) } else { "?    " },
  )
  reading(edit frame, "Speed", bar(paddler.y_speed / speed_to_catch(crest)))
}

fn riding_readings(edit frame: Frame, ride: Ride, on: Wave) {
  reading(edit frame, "Ride", "{ride.score()}".pad_end(4))
  reading(edit frame, "Pace", bar(ride.pace / pace_of_full_bar))
  reading(edit frame, "Balance", bar(ride.balance))
  if on.gap_to_edge(wave.strip_at(ride.x)) is some(gap) {
    side = if on.crest_at(ride.x).is_broken() { "behind" } else { "ahead of" }
    frame.append("{gap} m", value_style)
    frame.append(" {side} the break", label_style)
  }
}

fn tow_readings(edit frame: Frame, ride: FinishedRide) {
  outcome = if ride.ending.is_completed { "on the card" } else { "lost" }
  frame.append("{tow_headline(ride.ending)}: {ride.score} points {outcome}.", value_style)
}

fn reading(edit frame: Frame, label: Str, value: Str) {
  frame.append("{label} ", label_style)
  frame.append("{value}   ", value_style)
}

fn meters(length: F64) -> Text { "{length.to_fixed(1)} m" }

fn bar(share: F64) -> Text {
  filled = (ramp(0.0, 1.0, share) * F64(bar_length)).to_int_clamped(0, bar_length)
  "█".repeat(filled) + "·".repeat(bar_length - filled)
}
