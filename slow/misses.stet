// Counts the waves that are missed after "Good spot" and then "PADDLE!", by a player who follows
// the advice alone on reefs 0 to 499. It fails if that's over 1 in 50, of small waves or of the
// rest.
import /src/coach
import /src/follower
import /src/heat { Heat }

const small_swell = 1.2

data Attempt { swell: F64, is_caught: Bool }

// A wave that's still coming at the horn is left out.
fn attempts_on(seed: Int, ticks_between_looks: Int) -> List<Attempt> {
  var heat = Heat.new(seed), good_for = Set<Int>(), swells = Map<Int, F64>()
  while heat.ticks_left > 0 {
    if heat.ticks_left % ticks_between_looks == 0 {
      advice = coach.advice(heat)
      if heat.player.next_wave(heat.sea) is some(number) {
        if advice is :wait { good_for.add(number) }
        if advice is :paddle and good_for.has(number) {
          swells[number] = heat.sea.wave(number).swell
        }
      }

      follower.follow(edit heat, advice)
    }

    heat.advance()
  }

  swells.retain((number, _) => heat.player.next_wave(heat.sea) != some(number))
  swells.map((number, swell) => Attempt { swell, is_caught: heat.player.waves.has(number) })
}

fn main() -> u8 {
  var exit_code: u8 = 0
  for ticks_between_looks in [1, 8] {
    var attempts = List<Attempt>()
    for seed in 0..500 { attempts += attempts_on(seed, ticks_between_looks) }
    for (name, is_small) in [("small", true), ("bigger", false)] {
      tried = attempts.filter(attempt => (attempt.swell < small_swell) == is_small)
      missed = tried.count(attempt => not attempt.is_caught)
      Console.print(
        "Every {ticks_between_looks} ticks: missed {missed} of {tried.size} {name} waves"
      )
      if tried.is_empty() or 50 * missed > tried.size { exit_code = 1 }
    }
  }

  exit_code
}
