// The rounds that tests of the rules start from, and the moves that set them up. playing.tests does
// the same for page tests.
import vectors { vec2 }
import ./bandleader { Bandleader }
import ./encore { Encore }
import ./pepper { Pepper }
import ./plane { Point }
import ./round { Round, thinned }

pub fn idle(edit round: Round, beats: Int) {
  for _ in 0..beats * 24 { round.tick(none) }
}

pub fn bitten(pepper: Pepper) -> Round {
  var round = Round(pepper)
  round.bite()
  idle(edit round, 3)
  round
}

// The hand comes to rest before it lifts.
pub fn drag(edit round: Round, from: Point, to: Point, ticks: Int = 30) {
  for tick in 0..ticks + 8 { round.tick(from.mix(to, min(F64(tick) / F64(ticks), 1.0))) }
  round.tick(none)
}

// The touchy whistle has been crowded until it went numb.
pub fn overwhelmed() -> Round {
  var round = bitten(:cayenne)
  drag(edit round, vec2(455.0, 420.0), vec2(560.0, 810.0))
  idle(edit round, 20)
  expect round.band.alarms[3].phase == :numb
  round
}

// A new bandleader has 200 beats to get the whole band ringing for this many ticks.
pub fn play_out(edit round: Round, ticks: Int = 96) {
  var leader = Bandleader(round)
  deadline = round.band.clock + 200 * 24
  while round.band.together < ticks and round.band.clock < deadline {
    round.tick(leader.play(round))
  }
}

// The whole band has been ringing for this many ticks.
pub fn in_the_last_bar(pepper: Pepper, ticks: Int) -> Round {
  var round = Round(pepper)
  round.bite()
  play_out(edit round, ticks: ticks)
  expect round.band.together == ticks
  round
}

pub fn won(pepper: Pepper) -> Round { in_the_last_bar(pepper, 96) }

const bare_cloth: Point = vec2(-500.0, -500.0)

// This many sparks are left by a spoonful.
pub fn spooned_down(take round: Round, left: Int) -> Round {
  var thin = thinned(round, left)
  thin.spoon_yogurt(bare_cloth)
  thin
}

pub fn encore_of(round: Round) -> Encore { round.encore else panic("the encore has started") }

// The encore's first call has just been made, and it's for the players in these seats.
pub fn calling_for(take round: Round, seats: [Int]) -> Round {
  while round.band.clock % 24 != 0 { round.tick(none) }
  wanted = List.filled_by(round.seats.size, i => seats.has(i))
  var seed = 0
  loop {
    var tried = copy round
    tried.start_encore(seed)
    if encore_of(tried).called == wanted { return tried }
    seed += 1
  }
}

// Drags a ring's herd to the middle of the tongue, and returns at the tick when its alarm stops.
pub fn silence(edit round: Round, index: Int) {
  (from, to) = (round.seats[index].ring().center, round.pepper.bite_point())
  var tick = 0
  while round.band.alarms[index].phase == :ringing {
    round.tick(from.mix(to, min(F64(tick) / 30.0, 1.0)))
    tick += 1
  }

  round.drop_ripple()
}

// Takes the encore that's on offer, and misses three calls after a gulp of water.
pub fn fail_an_encore(edit round: Round) {
  round.start_encore(0)
  round.gulp_water()
  while not encore_of(round).is_over() { round.tick(none) }
  expect encore_of(round).stage == :over(:three_misses)
}
