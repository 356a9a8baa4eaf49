// The encore and Encore again in a whole round, with real sparks and alarms. encore.tests has the
// judging of calls by itself.
import vectors { vec2 }
import ./alarm { Alarm }
import ./pepper { Pepper }
import ./plane { Circle, Point }
import ./round { Dollop, Round, thinned, with_dollops }
import ./staging {
  calling_for, drag, encore_of, fail_an_encore, idle, in_the_last_bar, silence, spooned_down, won,
}

test "an encore keeps the sparks, and a whistle that was fading starts it fresh" {
  // The bandleader is too quick to let it fade, so the bell drops out of the bar and rejoins.
  var round = in_the_last_bar(:cayenne, 30)
  silence(edit round, 2)
  drag(edit round, vec2(430.0, 380.0), round.seats[2].ring().center)
  while not round.band.is_in_chorus() and round.band.clock < 2000 { round.tick(none) }
  expect round.band.is_in_chorus() and round.band.alarms[3].is_fading()
  idle(edit round, 108)

  sparks = round.flock.sparks.map(spark => spark.position)
  round.start_encore(0)
  expect round.flock.sparks.map(spark => spark.position) == sparks
  for beat in 0..=10 {
    whistle = round.band.alarms[3]
    expect whistle.vigor() == 24 * min(10 - beat, 4)
    expect whistle.phase == if beat < 10 { :ringing } else { :numb }
    idle(edit round, 1)
  }
}

test "no encore starts before the chorus, or during another" {
  var round = in_the_last_bar(:jalapeno, 95)
  round.start_encore(0)
  expect round.encore is none
  round.tick(none)
  round.start_encore(0)
  for beats in [10, 100] {
    idle(edit round, beats)
    (band, ticks_left) = (copy round.band, encore_of(round).ticks_left())
    round.start_encore(1)
    expect round.band == band and encore_of(round).ticks_left() == ticks_left
  }

  expect encore_of(round).misses > 0 and not encore_of(round).is_over()
}

test "a call for two doesn't score while a third rings, but does a bar after that one stops" {
  var round = calling_for(won(:jalapeno), [0, 1])
  idle(edit round, 8)
  expect round.band.ringing_count() == 3 and encore_of(round).score == 0
  silence(edit round, 2)
  for _ in 0..95 { round.tick(none) }
  expect round.is_call_met() and encore_of(round).score == 0
  round.tick(none)
  expect encore_of(round).score == 1
}

test "if a player drops out after three beats, the bar starts over when it rejoins" {
  var round = calling_for(won(:jalapeno), [0, 1])
  silence(edit round, 2)
  idle(edit round, 2)
  silence(edit round, 1)
  expect encore_of(round).held == 72
  (from, to) = (round.pepper.bite_point(), round.seats[1].ring().center)
  for tick in 0..200 {
    if round.is_call_met() { break }
    round.tick(from.mix(to, min(F64(tick) / 30.0, 1.0)))
  }

  for _ in 0..95 { round.tick(none) }
  expect encore_of(round).score == 0
  round.tick(none)
  expect encore_of(round).score == 1
}

test "a numb player is silent, so a call can be answered by waiting for one" {
  var round = calling_for(won(:cayenne), [0, 1, 2])
  idle(edit round, 13)
  expect round.band.alarms[3].phase == :numb and encore_of(round).score == 0
  idle(edit round, 1)
  expect encore_of(round).score == 1
}

test "yogurt that leaves the ghost pepper 590 sparks lets an encore go on, and 589 ends it" {
  round = calling_for(won(:ghost), [0])
  var enough = spooned_down(round, 590)
  idle(edit enough, 2)
  expect encore_of(enough).stage == :calling
  expect encore_of(spooned_down(round, 589)).stage == :over(:too_much_yogurt)
}

test "yogurt ends an encore as it soaks in, too" {
  var round = thinned(calling_for(won(:jalapeno), [0]), 311)
  circle = Circle { center: round.seats[1].ring().center, radius: 58.0 }
  round = with_dollops(round, [Dollop { circle }])
  round.tick(none)
  expect encore_of(round).stage == :over(:too_much_yogurt)
}

test "when yogurt falls two beats into a bar, the bar finishes and scores first" {
  var round = calling_for(won(:ghost), [0])
  for i in 1..8 { silence(edit round, i) }
  while encore_of(round).held < 48 { round.tick(none) }
  round = spooned_down(round, 589)
  for _ in 0..47 { round.tick(none) }
  expect not encore_of(round).is_over() and not round.is_lost_to_yogurt()
  round.tick(none)
  expect encore_of(round).score == 1 and encore_of(round).stage == :over(:too_much_yogurt)
}

test "an encore is only offered with sparks enough for every ring" {
  round = won(:ghost)
  expect spooned_down(round, 590).offers_encore()
  var short = spooned_down(round, 589)
  short.start_encore(0)
  expect not short.offers_encore() and short.encore is none and short.band.is_in_chorus()
}

fn places(round: Round) -> List<Point> { round.flock.sparks.map(spark => spark.position) }

test "after another encore starts, the band strikes up on the next beat, whenever that is" {
  set_time_limit(120s)
  var over = won(each(Pepper.all))
  fail_an_encore(edit over)
  for _ in 0..24 {
    over.tick(none)
    var round = copy over
    round.start_encore(1)
    expect round.band.alarms.all(Alarm.is_fresh) and over.band.ringing().has(false)
    loop {
      expect round.band.ringing() == over.band.ringing()
      round.tick(none)
      if round.band.clock % 24 == 0 { break }
    }

    expect round.band.ringing_count() == round.seats.size
    idle(edit round, 4)
    expect round.band.ringing_count() == round.seats.size
  }
}

test "another encore starts from call 1 and its 60 beats, whatever the last one scored" {
  var round = calling_for(won(:cayenne), [0, 1, 2])
  while not encore_of(round).is_over() { round.tick(none) }
  expect encore_of(round).score >= 1
  while round.band.clock % 24 != 0 { round.tick(none) }
  round.start_encore(0)
  encore = encore_of(round)
  expect (encore.number(), encore.ticks_left(), encore.score, encore.misses) == (1, 60 * 24, 0, 0)
  expect encore.stage == :calling and encore.verdict is none
}

test "a whistle that was numb rings for six beats of the next encore, and fades for four" {
  var round = won(:cayenne)
  round.start_encore(0)
  while not encore_of(round).is_over() { round.tick(none) }
  expect round.band.alarms[3].phase == :numb
  round.start_encore(1)
  expect round.band.alarms[3].phase == :quiet
  round.tick(none)
  while round.band.clock % 24 != 0 { round.tick(none) }
  for beat in 0..=10 {
    whistle = round.band.alarms[3]
    expect whistle.vigor() == 24 * min(10 - beat, 4)
    expect whistle.phase == if beat < 10 { :ringing } else { :numb }
    idle(edit round, 1)
  }
}

test "each later encore puts the sparks where they won the chorus, not where the first found them" {
  set_time_limit(120s)
  var round = won(:piri_piri)
  at_the_win = places(round)
  drum = round.seats[0].ring()
  drag(edit round, drum.center, round.pepper.bite_point())
  expect round.flock.count_in(drum) < 110
  for _ in 0..3 {
    fail_an_encore(edit round)
    round.gulp_water()
    round.tick(none)
    round.start_encore(1)
    expect places(round) == at_the_win
    idle(edit round, 4)
    expect round.flock.count_in(drum) >= 110 and round.band.ringing_count() == 5
  }
}

test "another encore brings back no spark, so a ring whose herd went to the yogurt stays silent" {
  var round = won(:jalapeno)
  spoonful = Circle { center: round.seats[0].ring().center, radius: 58.0 }
  spared = places(round).filter(place => not spoonful.has(place))
  round.spoon_yogurt(spoonful.center)
  round = with_dollops(round, [])
  fail_an_encore(edit round)
  round.start_encore(1)
  expect places(round) == spared and round.quenched == 1000 - spared.size and spared.size < 900
  idle(edit round, 4)
  expect round.band.ringing() == [false, true, true]
}

test "yogurt that's still soaking puts out the sparks that go back into it" {
  var round = won(:jalapeno)
  fail_an_encore(edit round)
  round.spoon_yogurt(round.seats[0].ring().center)
  left = round.spark_count()
  round.start_encore(1)
  expect round.spark_count() == left
  round.tick(none)
  expect round.spark_count() < left - 100
}

test "another encore is only offered after three misses, and with sparks enough for every ring" {
  var round = won(:ghost)
  var cooled = spooned_down(calling_for(round, [0]), 589)
  cooled.start_encore(1)
  expect not cooled.offers_encore() and encore_of(cooled).stage == :over(:too_much_yogurt)

  fail_an_encore(edit round)
  expect spooned_down(round, 590).offers_encore()
  var short = spooned_down(round, 589)
  short.start_encore(1)
  expect not short.offers_encore() and encore_of(short).stage == :over(:three_misses)
}
