// One session: the sea, the clock and who is surfing.
import ./competitor { Competitor }
import ./contest { Contest }
import ./paddler { Arrow }
import ./sea { Sea }
import ./tactics { Skill }
import ./timing { ticks_per_second }

pub const heat_ticks = 240 * ticks_per_second

// The sea gets a head start, so that the first set is already in sight.
const head_start_ticks = 9 * ticks_per_second

pub type Heat {
  pub readonly sea: Sea,
  pub readonly player: Competitor,
  // This is none when the player surfs alone.
  pub readonly contest: Contest?,
  pub readonly ticks_left: Size,
}

// These are for claims, which can't make a call that edits.
fn pressed(take competitor: Competitor, arrow: Arrow, sea: Sea) -> Competitor {
  competitor.press(arrow, sea)
  competitor
}

fn kicked_out(take competitor: Competitor, sea: Sea) -> Competitor {
  competitor.kick_out(sea)
  competitor
}

fn advanced(take competitor: Competitor, sea: Sea, may_catch: Bool) -> Competitor {
  competitor.advance(sea, may_catch)
  competitor
}

fn a_tick_later(take sea: Sea) -> Sea {
  sea.advance()
  sea
}

pub fn Heat.new(seed: Int, rival: Skill? = none) -> Heat {
  claim result.player.card.rides.is_empty()

  var sea = Sea.new(seed)
  for _ in 0..head_start_ticks { sea.advance() }
  contest = rival.map(skill => Contest.new(skill, seed, sea))
  Heat { player: Competitor.new(:player, sea), contest, sea, ticks_left: heat_ticks }
}

// A ride that's under way at the horn may be finished.
pub fn Heat.is_over(self) -> Bool {
  @ticks_left == 0 and not @player.is_riding() and not (@contest?.rival.is_riding() else false)
}

// Where the player is.
pub fn Heat.position(self) -> (F64, F64) { @player.position(@sea) }

pub fn Heat.press(edit self, arrow: Arrow) {
  claim identical(@sea, old @sea) and @ticks_left == old @ticks_left
  claim identical(@player, pressed(old @player, arrow, @sea))

  @player.press(arrow, @sea)
  if edit @contest is some(contest) { contest.note_call(@player, @sea) }
}

pub fn Heat.kick_out(edit self) {
  claim identical(@sea, old @sea) and @ticks_left == old @ticks_left
  claim identical(@player, kicked_out(old @player, @sea))

  @player.kick_out(@sea)
}

pub fn Heat.advance(edit self) {
  claim if (old self).is_over() { identical(self, old self) }

  // The sea and the clock go their own way, whatever the surfers do.
  claim (old self).is_over()
    or (identical(@sea, a_tick_later(old @sea)) and @ticks_left == max(old @ticks_left - 1, 0))

  // A ride is never cut short, even by the horn. All that a rival can do is keep me off a wave.
  claim (old self).is_over()
    or identical(@player, advanced(old @player, @sea, may_catch: true))
    or (@contest is not none and identical(@player, advanced(old @player, @sea, may_catch: false)))

  if @is_over() { return }
  @move_on()
  if edit @contest is some(contest) { contest.let_rival_act(@player, @sea) }
}

// All of a tick but the rival's keys.
fn Heat.move_on(edit self) {
  is_in_time = @ticks_left > 0
  @ticks_left = max(@ticks_left - 1, 0)
  @sea.advance()
  if edit @contest is some(contest) {
    contest.advance(edit @player, @sea, is_in_time)
  } else {
    @player.advance(@sea, may_catch: is_in_time)
  }
}
