// One session: the sea, the clock and who is surfing.
import ./competitor { Competitor, caught }
import ./contest { Contest }
import ./paddler { Arrow }
import ./sea { Sea }
import ./tactics { Skill }
import ./timing { ticks_per_second }

pub const heat_ticks = 240 * ticks_per_second

// The sea gets a head start, so that the first set is already in sight.
const head_start_ticks = 9 * ticks_per_second

pub type Heat {
  pub readonly sea: Sea,
  pub readonly player: Competitor,
  // This is none when the player surfs alone.
  pub readonly contest: Contest?,
  pub readonly ticks_left: Size,
}
  // No wave is ridden by both.
  claim if @contest is some(contest) {
    every number in @player.waves { not contest.rival.waves.has(number) }
  }

pub fn Heat.new(seed: Int, rival: Skill? = none) -> Heat {
  claim result.player.card.rides.is_empty()
  claim if result.contest is some(contest) {
    contest.rival.card.rides.is_empty() and contest.holder is :rival and contest.called is none
  }

  var sea = Sea.new(seed)
  for _ in 0..head_start_ticks { sea.advance() }
  contest = rival.map(skill => Contest.new(skill, seed, sea))
  Heat { player: Competitor.new(:player, sea), contest, sea, ticks_left: heat_ticks }
}

// A ride that's under way at the horn may be finished.
pub fn Heat.is_over(self) -> Bool {
  @ticks_left == 0 and not @player.is_riding() and not (@contest?.rival.is_riding() else false)
}

// Where the player is.
pub fn Heat.position(self) -> (F64, F64) { @player.position(@sea) }

pub fn Heat.press(edit self, arrow: Arrow) {
  claim identical(@sea, old @sea) and @ticks_left == old @ticks_left
  claim identical(@player, (old @player).after_act(:press(arrow), @sea))
  claim if old @contest is some(before) {
    @contest is some(after) and identical(after, before.after_note_call(@player, @sea))
  } else {
    @contest is none
  }

  @player.press(arrow, @sea)
  if edit @contest is some(contest) { contest.note_call(@player, @sea) }
}

pub fn Heat.kick_out(edit self) {
  claim identical(@sea, old @sea) and @ticks_left == old @ticks_left
  claim identical(@player, (old @player).after_act(:kick_out, @sea))
  claim identical(@contest, old @contest)

  @player.kick_out(@sea)
}

pub fn Heat.advance(edit self) {
  claim if (old self).is_over() { identical(self, old self) }

  // The sea and the clock go their own way, whatever the surfers do.
  claim (old self).is_over()
    or (identical(@sea, (old @sea).after_advance()) and @ticks_left == max(old @ticks_left - 1, 0))

  // A ride is never cut short, even by the horn. All that a rival can do is keep me off a wave.
  claim (old self).is_over()
    or identical(@player, (old @player).after_advance(@sea, may_catch: true))
    or (@contest is not none
      and identical(@player, (old @player).after_advance(@sea, may_catch: false)))

  // Nobody catches a wave after the horn, or while the other's call on it stands.
  claim if caught(old @player, @player) is some(number) {
    old @ticks_left > 0
      and not (old @contest is some(before)
        and before.holder is :rival
        and before.called == some(number))
  }

  claim if old @contest is some(before)
      and @contest is some(after)
      and after.rival.waves != before.rival.waves {
    old @ticks_left > 0
      and after.rival.waves.last() is some(number)
      and not (before.holder is :player and before.called == some(number))
  }

  claim if old @contest is some(before) {
    @contest is some(after) and after.rival.card.total() >= before.rival.card.total()
  }

  // The surfers and priority go by the contest's rules, and then the rival has its one key.
  claim if old @contest is some(before) and not (old self).is_over() {
    (moved, player) = before.after_advance(old @player, @sea, old @ticks_left > 0)
    identical(@player, player)
      and @contest is some(after)
      and identical(after, moved.after_let_rival_act(player, @sea))
  } else {
    identical(@contest, old @contest)
  }

  if @is_over() { return }
  @move_on()
  if edit @contest is some(contest) { contest.let_rival_act(@player, @sea) }
}

// All of a tick but the rival's keys. It stands apart so that tests of priority can run the heat
// and press those themselves.
fn Heat.move_on(edit self) {
  is_in_time = @ticks_left > 0
  @ticks_left = max(@ticks_left - 1, 0)
  @sea.advance()
  if edit @contest is some(contest) {
    contest.advance(edit @player, @sea, is_in_time)
  } else {
    @player.advance(@sea, may_catch: is_in_time)
  }
}
