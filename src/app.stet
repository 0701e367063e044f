// What the player is looking at, and what their commands do. It knows nothing of keys or cells.
import ./camera { Camera }
import ./figure { Mark }
import ./heat { Heat }
import ./paddler { Arrow }
import ./tactics { Skill }
import ./timing { Metronome }

// How many ticks the board's track lasts.
const track_length = 40

// The command line takes this type too, so the player can come back to any reef that they're given.
pub type ReefNumber = u32

pub type Stage = title | surfing | paused | results

pub type App {
  pub readonly reef_number: ReefNumber,
  // The rival for the next heat. On the results, that may not be the one who has just surfed.
  pub readonly chosen_rival: Skill?,
  pub readonly heat: Heat,
  pub readonly camera: Camera,
  pub readonly stage: Stage = :title,
  pub readonly track: List<Mark> = [],
  metronome: Metronome = Metronome.new(),
}
  // Nothing that happens during a heat, or a pause in it, lowers its total or changes the reef.
  claim every method {
    if old @stage is :surfing | :paused {
      @reef_number == old @reef_number
        and @heat.player.card.total() >= (old @heat.player.card).total()
    }
  }
  // Nor does anything lower the rival's total, or take the rival away.
  claim every method {
    if old @stage is :surfing | :paused and old @heat.contest is some(before) {
      @heat.contest is some(after) and after.rival.card.total() >= before.rival.card.total()
    }
  }
  // A heat is left only for its results, and only once time is up and the last ride has ended.
  claim every method {
    if old @stage is :surfing | :paused and @stage is not :surfing | :paused {
      @stage is :results
        and @heat.ticks_left == 0
        and @heat.player.surfer is not :riding(_, _)
        and (if @heat.contest is some(contest) { contest.rival.surfer is not :riding(_, _) })
    }
  }
  // A pause stops everything.
  claim every method {
    if old @stage is :paused { identical(@heat, old @heat) }
  }

pub fn App.new(reef_number: ReefNumber, chosen_rival: Skill? = none) -> App {
  heat = Heat.new(reef_number, chosen_rival)
  App { reef_number, chosen_rival, camera: Camera.on(heat), heat }
}

// `now` is how long the program has been running.
pub fn App.catch_up(edit self, now: Duration) {
  for _ in 0..@metronome.ticks_due(now) { @tick() }
}

pub fn App.tick(edit self) {
  if @stage is not :surfing { return }
  @heat.advance()
  @camera.follow(@heat)
  @extend_track()
  if @heat.is_over() { @stage = :results }
}

fn App.extend_track(edit self) {
  :riding(_, ride) = @heat.player.surfer else return @track.clear()
  @track.push(Mark { x: ride.x, lift: ride.lift })
  if @track.size > track_length { _ = @track.remove(0) }
}

pub fn App.press(edit self, arrow: Arrow) {
  if @stage is :surfing { @heat.press(arrow) }
}

// It does nothing on the results, so that a late kick out can't sweep them away.
pub fn App.press_space(edit self) {
  match @stage {
    :title | :paused => @start_clock()
    :surfing => @heat.kick_out()
    :results => {}
  }
}

pub fn App.toggle_pause(edit self) {
  match @stage {
    :surfing => @stage = :paused
    :paused => @start_clock()
    :title | :results => {}
  }
}

fn App.start_clock(edit self) { (@stage, @metronome) = (:surfing, Metronome.new()) }

pub fn App.surf_again(edit self) {
  if @stage is :results {
    self = App { ..App.new(@reef_number, @chosen_rival), stage: :surfing }
  }
}

// After the last reef comes reef 0.
pub fn App.next_reef(edit self) {
  if @stage is :title | :results { self = App.new(@reef_number +% 1, @chosen_rival) }
}

table rival_after(rival: Skill?) -> Skill? {
  none          => :novice
  some(:novice) => :club
  some(:club)   => :pro
  some(:pro)    => none
}

pub fn App.next_rival(edit self) {
  match @stage {
    :title => self = App.new(@reef_number, rival_after(@chosen_rival))
    :results => @chosen_rival = rival_after(@chosen_rival)
    :surfing | :paused => {}
  }
}
