import vectors { vec2 }
import ./plane { Circle }

fn idle(edit round: Round, beats: Int) {
  for _ in 0..beats * 24 { round.tick(none) }
}

fn bitten(pepper: Pepper) -> Round {
  var round = Round(pepper)
  round.bite()
  idle(edit round, 3)
  round
}

// The hand comes to rest before it lifts.
fn drag(edit round: Round, from: Point, to: Point, ticks: Int = 30) {
  for tick in 0..ticks + 8 { round.tick(from.mix(to, min(F64(tick) / F64(ticks), 1.0))) }
  round.tick(none)
}

test "a second bite adds no sparks" {
  var round = Round(:jalapeno)
  expect round.spark_count() == 0
  round.bite()
  round.bite()
  expect round.spark_count() == 1000
}

test "no alarm goes off until the player herds sparks into it" {
  var round = bitten(each(Pepper.all))
  idle(edit round, 12)
  expect round.band.ringing_count() == 0
}

test "a drag at any ordinary speed carries a herd into a ring, where it stays" {
  var round = bitten(:jalapeno)
  drag(edit round, vec2(430.0, 580.0), vec2(430.0, 810.0), ticks: each(12, 30, 120))
  idle(edit round, 16)
  expect round.band.alarms.map(alarm => alarm.phase) == [:ringing, :quiet, :quiet]
}

test "a quick slash parts the flock and carries little away" {
  var round = bitten(:jalapeno)
  cut = Circle { center: vec2(430.0, 520.0), radius: 30.0 }
  before = round.flock.count_in(cut)
  drag(edit round, vec2(200.0, 520.0), vec2(700.0, 520.0), ticks: 6)
  expect round.flock.count_in(cut) < before * 2 / 3
  expect round.flock.count_in(Circle { center: vec2(700.0, 520.0), radius: 70.0 }) < 30
}

test "a herd that's parked just outside a ring waits there" {
  var round = bitten(:cayenne)
  spot = Circle { center: vec2(520.0, 700.0), radius: 70.0 }
  drag(edit round, vec2(455.0, 450.0), spot.center)
  idle(edit round, 40)
  expect round.flock.count_in(spot) >= 70 and round.band.ringing_count() == 0
}
