// One session: the sea, the clock and who is surfing.
import ./competitor { Competitor }
import ./paddler { Arrow }
import ./sea { Sea }
import ./timing { ticks_per_second }

pub const heat_ticks = 240 * ticks_per_second

// The sea gets a head start, so that the first set is already in sight.
const head_start_ticks = 9 * ticks_per_second

pub type Heat {
  pub readonly sea: Sea,
  pub readonly player: Competitor,
  pub readonly ticks_left: Size,
}

// These are for claims, which can't make a call that edits.
fn pressed(take competitor: Competitor, arrow: Arrow, sea: Sea) -> Competitor {
  competitor.press(arrow, sea)
  competitor
}

fn kicked_out(take competitor: Competitor, sea: Sea) -> Competitor {
  competitor.kick_out(sea)
  competitor
}

fn advanced(take competitor: Competitor, sea: Sea) -> Competitor {
  competitor.advance(sea)
  competitor
}

fn a_tick_later(take sea: Sea) -> Sea {
  sea.advance()
  sea
}

pub fn Heat.new(seed: Int) -> Heat {
  claim result.player.card.rides.is_empty()

  var sea = Sea.new(seed)
  for _ in 0..head_start_ticks { sea.advance() }
  Heat { player: Competitor.new(:player, sea), sea, ticks_left: heat_ticks }
}

// A ride that's under way at the horn may be finished.
pub fn Heat.is_over(self) -> Bool { @ticks_left == 0 and not @player.is_riding() }

// Where the player is.
pub fn Heat.position(self) -> (F64, F64) { @player.position(@sea) }

pub fn Heat.press(edit self, arrow: Arrow) {
  claim identical(@sea, old @sea) and @ticks_left == old @ticks_left
  claim identical(@player, pressed(old @player, arrow, @sea))

  @player.press(arrow, @sea)
}

pub fn Heat.kick_out(edit self) {
  claim identical(@sea, old @sea) and @ticks_left == old @ticks_left
  claim identical(@player, kicked_out(old @player, @sea))

  @player.kick_out(@sea)
}

pub fn Heat.advance(edit self) {
  claim if (old self).is_over() { identical(self, old self) }

  // The sea and the clock go their own way, whatever the surfer does.
  claim (old self).is_over()
    or (identical(@sea, a_tick_later(old @sea)) and @ticks_left == max(old @ticks_left - 1, 0))

  // A ride is never cut short, even by the horn.
  claim (old self).is_over() or identical(@player, advanced(old @player, @sea))

  if @is_over() { return }
  @ticks_left = max(@ticks_left - 1, 0)
  @sea.advance()
  @player.advance(@sea)
}
