import vectors { vec2 }
import ./encore { open_call }
import ./staging { bitten, drag, idle, in_the_last_bar, overwhelmed }
import ./tongue

// The next three fixtures change a round as no move can, which only this file has the right to do.
// The rest are in staging.tests.

// Puts out one spark at a time, as the tiniest of spoons would. Those in the rings go last.
pub fn thinned(take round: Round, left: Int) -> Round {
  while round.spark_count() > left {
    sparks = round.flock.sparks
    stray =
      sparks.first_where(spark => not round.seats.any(seat => seat.ring().has(spark.position)))
    center = (stray else sparks[0]).position
    round.quench([Circle { center, radius: 0.0 }])
  }

  expect round.spark_count() == left
  round
}

// The encore as it is, but with a new call for these players, whether or not one could come now.
pub fn recalled(take round: Round, called: List<Bool>) -> Round {
  round.encore = open_call(called)
  round
}

pub fn with_dollops(take round: Round, dollops: List<Dollop>) -> Round {
  round.dollops = dollops
  round
}

test "a second bite adds no sparks" {
  var round = Round(:jalapeno)
  expect round.spark_count() == 0
  round.bite()
  round.bite()
  expect round.spark_count() == 1000
}

test "no alarm goes off until the player herds sparks into it" {
  var round = bitten(each(Pepper.all))
  idle(edit round, 12)
  expect round.band.ringing_count() == 0
}

test "a drag at any ordinary speed carries a herd into a ring, where it stays" {
  var round = bitten(:jalapeno)
  drag(edit round, vec2(430.0, 580.0), vec2(430.0, 810.0), ticks: each(12, 30, 120))
  idle(edit round, 16)
  expect round.band.alarms.map(alarm => alarm.phase) == [:ringing, :quiet, :quiet]
}

test "a quick slash parts the flock and carries little away" {
  var round = bitten(:jalapeno)
  cut = Circle { center: vec2(430.0, 520.0), radius: 30.0 }
  before = round.flock.count_in(cut)
  drag(edit round, vec2(200.0, 520.0), vec2(700.0, 520.0), ticks: 6)
  expect round.flock.count_in(cut) < before * 2 / 3
  expect round.flock.count_in(Circle { center: vec2(700.0, 520.0), radius: 70.0 }) < 30
}

test "a herd that's parked just outside a ring waits there" {
  var round = bitten(:cayenne)
  spot = Circle { center: vec2(520.0, 700.0), radius: 70.0 }
  drag(edit round, vec2(455.0, 450.0), spot.center)
  idle(edit round, 40)
  expect round.flock.count_in(spot) >= 70 and round.band.ringing_count() == 0
}

test "water flings the heat everywhere, which lets a numb alarm rest" {
  var round = overwhelmed()
  round.gulp_water()
  idle(edit round, 2)
  for center in [vec2(190.0, 290.0), vec2(670.0, 290.0), vec2(430.0, 560.0), vec2(430.0, 860.0)] {
    expect 35 <= round.flock.count_in(Circle { center, radius: 100.0 }) <= 100
  }

  idle(edit round, 3)
  expect round.spark_count() == 1000 and round.band.alarms[3].phase == :quiet
}

test "yogurt rescues a numb alarm at once, and costs the sparks that it touches" {
  var round = overwhelmed()
  center = vec2(560.0, 810.0)
  touched = round.flock.sparks.count(spark => (spark.position - center).length() <= 58.0)
  round.spoon_yogurt(center)
  expect touched > 70 and round.spark_count() == 1000 - touched
  expect round.band.alarms[3].phase == :quiet
}

test "a dab of yogurt on the rim rescues nothing" {
  var round = overwhelmed()
  round.spoon_yogurt(vec2(460.0, 810.0))
  expect round.band.alarms[3].phase == :numb
}

test "for one beat, a dollop puts out the sparks that come within 58 of its middle, and no others" {
  var round = bitten(:jalapeno)
  center = vec2(430.0, 520.0)
  round.spoon_yogurt(center)
  after_spoon = round.spark_count()

  // The hand pushes a herd into the dollop, and goes on pushing after it has soaked in.
  for tick in 1..=30 {
    hand = vec2(310.0 + 3.0 * F64(tick), 520.0)
    gaps = moved_flock(round, hand).sparks.map(spark => (spark.position - center).length())
    round.tick(hand)
    expect round.spark_count() == gaps.count(gap => gap > 58.0 or tick > 24)
    if tick >= 24 {
      expect gaps.any(gap => gap < 58.0) and gaps.any(gap => 58.0 < gap < 60.0)
    }
  }

  expect round.spark_count() < after_spoon - 50
}

test "a second spoonful on bare cloth doesn't make the first one cheaper" {
  var round = bitten(:jalapeno)
  round.spoon_yogurt(vec2(430.0, 520.0))
  for _ in 0..12 { round.tick(none) }
  var with_second = copy round
  with_second.spoon_yogurt(vec2(90.0, 190.0))
  idle(edit round, 2)
  idle(edit with_second, 2)
  expect with_second.quenched == round.quenched
}

// A spoonful lands somewhere on the flock, and then a few ticks pass, or more than a beat.
type Ticks = Int where 0 <= it <= 30
data Serving { across: i8, down: i8, ticks: Ticks }

test "each spoonful soaks for its own whole beat, whenever others land" (servings: [Serving; 3]) {
  set_time_limit(120s)
  var round = bitten(:jalapeno)
  var spooned = List<(Point, Int)>()
  for serving in servings {
    center = vec2(430.0 + F64(serving.across), 520.0 + F64(serving.down))
    round.spoon_yogurt(center)
    spooned.push((center, round.band.clock))
    for _ in 0..serving.ticks {
      wet = spooned.filter(((_, tick)) => round.band.clock < tick + 24)
      untouched = moved_flock(round, none).sparks.count(spark => {
        wet.all(((middle, _)) => (spark.position - middle).length() > 58.0)
      })

      round.tick(none)
      expect round.spark_count() == untouched
    }
  }
}

test "yogurt is harmless once it has soaked in" {
  var round = bitten(:jalapeno)
  round.spoon_yogurt(vec2(430.0, 520.0))
  idle(edit round, 1)
  left = round.spark_count()
  drag(edit round, vec2(330.0, 520.0), vec2(530.0, 520.0))
  expect round.spark_count() == left
}

test "too much yogurt leaves too few sparks for a chorus" {
  var round = bitten(:ghost)
  for x in [340.0, 430.0, 520.0] {
    expect not round.is_lost_to_yogurt()
    round.spoon_yogurt(vec2(x, 680.0))
  }

  round.spoon_yogurt(vec2(430.0, 590.0))
  expect round.sparks_needed() == 590 and round.is_lost_to_yogurt()
}

fn spoon_until_short(edit round: Round) {
  while round.spark_count() >= round.sparks_needed() {
    round.spoon_yogurt(round.flock.sparks[0].position)
  }
}

test "yogurt in the last beat before the chorus doesn't make the round count as lost" {
  var round = in_the_last_bar(:ghost, 80)
  spoon_until_short(edit round)
  was_lost = round.is_lost_to_yogurt()
  idle(edit round, 1)
  expect round.band.is_in_chorus()
  expect not was_lost
}

test "wherever in the last bar the sparks run short, the round is won or lost, and never both" {
  set_time_limit(120s)
  var start = in_the_last_bar(each(Pepper.jalapeno, Pepper.ghost), 1)
  while not start.band.is_in_chorus() {
    var round = copy start, was_lost = false
    spoon_until_short(edit round)
    for tick in 0..=30 {
      expect round.is_lost_to_yogurt() or not was_lost
      expect tick < 24 or round.is_lost_to_yogurt() != round.band.is_in_chorus()
      was_lost = round.is_lost_to_yogurt()
      round.tick(none)
    }

    start.tick(none)
  }
}

type Move = sweep(x: i16, y: i16) | water | yogurt(x: i16, y: i16)

test "whatever the player does, every spark stays on the tongue" (moves: [Move; 4]) {
  var round = Round(:ghost)
  round.bite()
  for move in moves {
    match move {
      :sweep(x, y) => drag(edit round, vec2(430.0, 680.0), vec2(F64(x), F64(y)), ticks: 2)
      :water => round.gulp_water()
      :yogurt(x, y) => round.spoon_yogurt(vec2(F64(x), F64(y)))
    }
  }

  expect round.flock.sparks.all(
    spark => (spark.position - tongue.nearest(spark.position)).length() < 1e-9
  )
}
