import vectors { vec2 }
import ./bandleader { Bandleader }
import ./encore { open_call }
import ./tongue

pub fn idle(edit round: Round, beats: Int) {
  for _ in 0..beats * 24 { round.tick(none) }
}

pub fn bitten(pepper: Pepper) -> Round {
  var round = Round(pepper)
  round.bite()
  idle(edit round, 3)
  round
}

// The hand comes to rest before it lifts.
fn drag(edit round: Round, from: Point, to: Point, ticks: Int = 30) {
  for tick in 0..ticks + 8 { round.tick(from.mix(to, min(F64(tick) / F64(ticks), 1.0))) }
  round.tick(none)
}

// Puts out one spark at a time, as the tiniest of spoons would. Those in the rings go last.
pub fn thinned(take round: Round, left: Int) -> Round {
  while round.spark_count() > left {
    sparks = round.flock.sparks
    stray =
      sparks.first_where(spark => not round.seats.any(seat => seat.ring().has(spark.position)))
    center = (stray else sparks[0]).position
    round.quench([Circle { center, radius: 0.0 }])
  }

  expect round.spark_count() == left
  round
}

test "a second bite adds no sparks" {
  var round = Round(:jalapeno)
  expect round.spark_count() == 0
  round.bite()
  round.bite()
  expect round.spark_count() == 1000
}

test "no alarm goes off until the player herds sparks into it" {
  var round = bitten(each(Pepper.all))
  idle(edit round, 12)
  expect round.band.ringing_count() == 0
}

test "a drag at any ordinary speed carries a herd into a ring, where it stays" {
  var round = bitten(:jalapeno)
  drag(edit round, vec2(430.0, 580.0), vec2(430.0, 810.0), ticks: each(12, 30, 120))
  idle(edit round, 16)
  expect round.band.alarms.map(alarm => alarm.phase) == [:ringing, :quiet, :quiet]
}

test "a quick slash parts the flock and carries little away" {
  var round = bitten(:jalapeno)
  cut = Circle { center: vec2(430.0, 520.0), radius: 30.0 }
  before = round.flock.count_in(cut)
  drag(edit round, vec2(200.0, 520.0), vec2(700.0, 520.0), ticks: 6)
  expect round.flock.count_in(cut) < before * 2 / 3
  expect round.flock.count_in(Circle { center: vec2(700.0, 520.0), radius: 70.0 }) < 30
}

test "a herd that's parked just outside a ring waits there" {
  var round = bitten(:cayenne)
  spot = Circle { center: vec2(520.0, 700.0), radius: 70.0 }
  drag(edit round, vec2(455.0, 450.0), spot.center)
  idle(edit round, 40)
  expect round.flock.count_in(spot) >= 70 and round.band.ringing_count() == 0
}

// The touchy whistle has been crowded until it went numb.
pub fn overwhelmed() -> Round {
  var round = bitten(:cayenne)
  drag(edit round, vec2(455.0, 420.0), vec2(560.0, 810.0))
  idle(edit round, 20)
  expect round.band.alarms[3].phase == :numb
  round
}

test "water flings the heat everywhere, which lets a numb alarm rest" {
  var round = overwhelmed()
  round.gulp_water()
  idle(edit round, 2)
  for center in [vec2(190.0, 290.0), vec2(670.0, 290.0), vec2(430.0, 560.0), vec2(430.0, 860.0)] {
    expect 35 <= round.flock.count_in(Circle { center, radius: 100.0 }) <= 100
  }

  idle(edit round, 3)
  expect round.spark_count() == 1000 and round.band.alarms[3].phase == :quiet
}

test "yogurt rescues a numb alarm at once, and costs the sparks that it touches" {
  var round = overwhelmed()
  center = vec2(560.0, 810.0)
  touched = round.flock.sparks.count(spark => (spark.position - center).length() <= 58.0)
  round.spoon_yogurt(center)
  expect touched > 70 and round.spark_count() == 1000 - touched
  expect round.band.alarms[3].phase == :quiet
}

test "a dab of yogurt on the rim rescues nothing" {
  var round = overwhelmed()
  round.spoon_yogurt(vec2(460.0, 810.0))
  expect round.band.alarms[3].phase == :numb
}

test "for one beat, a dollop puts out the sparks that come within 58 of its middle, and no others" {
  var round = bitten(:jalapeno)
  center = vec2(430.0, 520.0)
  round.spoon_yogurt(center)
  after_spoon = round.spark_count()

  // The hand pushes a herd into the dollop, and goes on pushing after it has soaked in.
  for tick in 1..=30 {
    hand = vec2(310.0 + 3.0 * F64(tick), 520.0)
    gaps = moved_flock(round, hand).sparks.map(spark => (spark.position - center).length())
    round.tick(hand)
    expect round.spark_count() == gaps.count(gap => gap > 58.0 or tick > 24)
    if tick >= 24 {
      expect gaps.any(gap => gap < 58.0) and gaps.any(gap => 58.0 < gap < 60.0)
    }
  }

  expect round.spark_count() < after_spoon - 50
}

test "a second spoonful on bare cloth doesn't make the first one cheaper" {
  var round = bitten(:jalapeno)
  round.spoon_yogurt(vec2(430.0, 520.0))
  for _ in 0..12 { round.tick(none) }
  var with_second = copy round
  with_second.spoon_yogurt(vec2(90.0, 190.0))
  idle(edit round, 2)
  idle(edit with_second, 2)
  expect with_second.quenched == round.quenched
}

// A spoonful lands somewhere on the flock, and then a few ticks pass, or more than a beat.
type Ticks = Int where 0 <= it <= 30
data Serving { across: i8, down: i8, ticks: Ticks }

test "each spoonful soaks for its own whole beat, whenever others land" (servings: [Serving; 3]) {
  set_time_limit(120s)
  var round = bitten(:jalapeno)
  var spooned = List<(Point, Int)>()
  for serving in servings {
    center = vec2(430.0 + F64(serving.across), 520.0 + F64(serving.down))
    round.spoon_yogurt(center)
    spooned.push((center, round.band.clock))
    for _ in 0..serving.ticks {
      wet = spooned.filter(((_, tick)) => round.band.clock < tick + 24)
      untouched = moved_flock(round, none).sparks.count(spark => {
        wet.all(((middle, _)) => (spark.position - middle).length() > 58.0)
      })

      round.tick(none)
      expect round.spark_count() == untouched
    }
  }
}

test "yogurt is harmless once it has soaked in" {
  var round = bitten(:jalapeno)
  round.spoon_yogurt(vec2(430.0, 520.0))
  idle(edit round, 1)
  left = round.spark_count()
  drag(edit round, vec2(330.0, 520.0), vec2(530.0, 520.0))
  expect round.spark_count() == left
}

test "too much yogurt leaves too few sparks for a chorus" {
  var round = bitten(:ghost)
  for x in [340.0, 430.0, 520.0] {
    expect not round.is_too_cool()
    round.spoon_yogurt(vec2(x, 680.0))
  }

  round.spoon_yogurt(vec2(430.0, 590.0))
  expect round.sparks_needed() == 590 and round.is_too_cool()
}

// The whole band has been ringing for this many ticks.
pub fn in_the_last_bar(pepper: Pepper, ticks: Int) -> Round {
  var round = Round(pepper)
  round.bite()
  var leader = Bandleader(round)
  while round.band.together < ticks { round.tick(leader.play(round)) }
  round
}

fn spoon_until_short(edit round: Round) {
  while round.spark_count() >= round.sparks_needed() {
    round.spoon_yogurt(round.flock.sparks[0].position)
  }
}

test "yogurt in the last beat before the chorus doesn't make the round count as lost" {
  var round = in_the_last_bar(:ghost, 80)
  spoon_until_short(edit round)
  was_too_cool = round.is_too_cool()
  idle(edit round, 1)
  expect round.band.is_in_chorus()
  expect not was_too_cool
}

test "wherever in the last bar the sparks run short, the round is won or lost, and never both" {
  set_time_limit(120s)
  var start = in_the_last_bar(each(Pepper.jalapeno, Pepper.ghost), 1)
  while not start.band.is_in_chorus() {
    var round = copy start, was_too_cool = false
    spoon_until_short(edit round)
    for tick in 0..=30 {
      expect round.is_too_cool() or not was_too_cool
      expect tick < 24 or round.is_too_cool() != round.band.is_in_chorus()
      was_too_cool = round.is_too_cool()
      round.tick(none)
    }

    start.tick(none)
  }
}

type Move = sweep(x: i16, y: i16) | water | yogurt(x: i16, y: i16)

test "whatever the player does, every spark stays on the tongue" (moves: [Move; 4]) {
  var round = Round(:ghost)
  round.bite()
  for move in moves {
    match move {
      :sweep(x, y) => drag(edit round, vec2(430.0, 680.0), vec2(F64(x), F64(y)), ticks: 2)
      :water => round.gulp_water()
      :yogurt(x, y) => round.spoon_yogurt(vec2(F64(x), F64(y)))
    }
  }

  expect round.flock.sparks.all(
    spark => (spark.position - tongue.nearest(spark.position)).length() < 1e-9
  )
}

pub fn won(pepper: Pepper) -> Round { in_the_last_bar(pepper, 96) }

fn encore_of(round: Round) -> Encore { round.encore else panic("the encore has started") }

// The encore's first call has just been made, and it's for the players in these seats.
pub fn calling_for(take round: Round, seats: [Int]) -> Round {
  while round.band.clock % 24 != 0 { round.tick(none) }
  wanted = List.filled_by(round.seats.size, i => seats.has(i))
  var seed = 0
  loop {
    var tried = copy round
    tried.start_encore(seed)
    if encore_of(tried).called == wanted { return tried }
    seed += 1
  }
}

// The encore as it is, but with a new call for these players, whether or not one could come now.
pub fn recalled(take round: Round, called: List<Bool>) -> Round {
  round.encore = open_call(called)
  round
}

// Drags a ring's herd to the middle of the tongue, and returns at the tick when its alarm stops.
pub fn silence(edit round: Round, index: Int) {
  (from, to) = (round.seats[index].ring().center, round.pepper.bite_point())
  var tick = 0
  while round.band.alarms[index].phase == :ringing {
    round.tick(from.mix(to, min(F64(tick) / 30.0, 1.0)))
    tick += 1
  }

  round.drop_ripple()
}

test "an encore keeps the sparks, and a whistle that was fading starts it fresh" {
  // The bandleader is too quick to let it fade, so the bell drops out of the bar and rejoins.
  var round = in_the_last_bar(:cayenne, 30)
  silence(edit round, 2)
  drag(edit round, vec2(430.0, 380.0), round.seats[2].ring().center)
  while not round.band.is_in_chorus() and round.band.clock < 2000 { round.tick(none) }
  expect round.band.is_in_chorus() and round.band.alarms[3].is_fading()
  idle(edit round, 108)

  sparks = round.flock.sparks.map(spark => spark.position)
  round.start_encore(0)
  expect round.flock.sparks.map(spark => spark.position) == sparks
  for beat in 0..=10 {
    whistle = round.band.alarms[3]
    expect whistle.vigor() == 24 * min(10 - beat, 4)
    expect whistle.phase == if beat < 10 { :ringing } else { :numb }
    idle(edit round, 1)
  }
}

test "no encore starts before the chorus, or during another" {
  var round = in_the_last_bar(:jalapeno, 95)
  round.start_encore(0)
  expect round.encore is none
  round.tick(none)
  round.start_encore(0)
  for beats in [10, 100] {
    idle(edit round, beats)
    (band, ticks_left) = (copy round.band, encore_of(round).ticks_left())
    round.start_encore(1)
    expect round.band == band and encore_of(round).ticks_left() == ticks_left
  }

  expect encore_of(round).misses > 0 and not encore_of(round).is_over()
}

test "a call for two doesn't score while a third rings, but does a bar after that one stops" {
  var round = calling_for(won(:jalapeno), [0, 1])
  idle(edit round, 8)
  expect round.band.ringing_count() == 3 and encore_of(round).score == 0
  silence(edit round, 2)
  for _ in 0..95 { round.tick(none) }
  expect round.is_call_met() and encore_of(round).score == 0
  round.tick(none)
  expect encore_of(round).score == 1
}

test "if a player drops out after three beats, the bar starts over when it rejoins" {
  var round = calling_for(won(:jalapeno), [0, 1])
  silence(edit round, 2)
  idle(edit round, 2)
  silence(edit round, 1)
  expect encore_of(round).held == 72
  (from, to) = (round.pepper.bite_point(), round.seats[1].ring().center)
  for tick in 0..200 {
    if round.is_call_met() { break }
    round.tick(from.mix(to, min(F64(tick) / 30.0, 1.0)))
  }

  for _ in 0..95 { round.tick(none) }
  expect encore_of(round).score == 0
  round.tick(none)
  expect encore_of(round).score == 1
}

test "a numb player is silent, so a call can be answered by waiting for one" {
  var round = calling_for(won(:cayenne), [0, 1, 2])
  idle(edit round, 13)
  expect round.band.alarms[3].phase == :numb and encore_of(round).score == 0
  idle(edit round, 1)
  expect encore_of(round).score == 1
}

const bare_cloth: Point = vec2(-500.0, -500.0)

// This many sparks are left by a spoonful.
pub fn spooned_down(take round: Round, left: Int) -> Round {
  var thin = thinned(round, left)
  thin.spoon_yogurt(bare_cloth)
  thin
}

test "yogurt that leaves the ghost pepper 590 sparks lets an encore go on, and 589 ends it" {
  round = calling_for(won(:ghost), [0])
  var enough = spooned_down(round, 590)
  idle(edit enough, 2)
  expect encore_of(enough).stage == :calling
  expect encore_of(spooned_down(round, 589)).stage == :over(:too_much_yogurt)
}

test "yogurt ends an encore as it soaks in, too" {
  var round = thinned(calling_for(won(:jalapeno), [0]), 311)
  round.dollops.push(Dollop {
    circle: Circle { center: round.seats[1].ring().center, radius: 58.0 },
  })

  round.tick(none)
  expect encore_of(round).stage == :over(:too_much_yogurt)
}

test "when yogurt falls two beats into a bar, the bar finishes and scores first" {
  var round = calling_for(won(:ghost), [0])
  for i in 1..8 { silence(edit round, i) }
  while encore_of(round).held < 48 { round.tick(none) }
  round = spooned_down(round, 589)
  for _ in 0..47 { round.tick(none) }
  expect not encore_of(round).is_over() and not round.is_too_cool()
  round.tick(none)
  expect encore_of(round).score == 1 and encore_of(round).stage == :over(:too_much_yogurt)
}

test "an encore is only offered with sparks enough for every ring" {
  round = won(:ghost)
  expect spooned_down(round, 590).offers_encore()
  var short = spooned_down(round, 589)
  short.start_encore(0)
  expect not short.offers_encore() and short.encore is none and short.band.is_in_chorus()
}

// Takes the encore that's on offer, and misses three calls after a gulp of water.
pub fn fail_an_encore(edit round: Round) {
  round.start_encore(0)
  round.gulp_water()
  while not encore_of(round).is_over() { round.tick(none) }
  expect encore_of(round).stage == :over(:three_misses)
}

fn places(round: Round) -> List<Point> { round.flock.sparks.map(spark => spark.position) }

test "after another encore starts, the band strikes up on the next beat, whenever that is" {
  set_time_limit(120s)
  var over = won(each(Pepper.all))
  fail_an_encore(edit over)
  for _ in 0..24 {
    over.tick(none)
    var round = copy over
    round.start_encore(1)
    expect round.band.alarms.all(Alarm.is_fresh) and over.band.ringing().has(false)
    loop {
      expect round.band.ringing() == over.band.ringing()
      round.tick(none)
      if round.band.clock % 24 == 0 { break }
    }

    expect round.band.ringing_count() == round.seats.size
    idle(edit round, 4)
    expect round.band.ringing_count() == round.seats.size
  }
}

test "another encore starts from call 1 and its 60 beats, whatever the last one scored" {
  var round = calling_for(won(:cayenne), [0, 1, 2])
  while not encore_of(round).is_over() { round.tick(none) }
  expect encore_of(round).score >= 1
  while round.band.clock % 24 != 0 { round.tick(none) }
  round.start_encore(0)
  encore = encore_of(round)
  expect (encore.number(), encore.ticks_left(), encore.score, encore.misses) == (1, 60 * 24, 0, 0)
  expect encore.stage == :calling and encore.verdict is none
}

test "a whistle that was numb rings for six beats of the next encore, and fades for four" {
  var round = won(:cayenne)
  round.start_encore(0)
  while not encore_of(round).is_over() { round.tick(none) }
  expect round.band.alarms[3].phase == :numb
  round.start_encore(1)
  expect round.band.alarms[3].phase == :quiet
  round.tick(none)
  while round.band.clock % 24 != 0 { round.tick(none) }
  for beat in 0..=10 {
    whistle = round.band.alarms[3]
    expect whistle.vigor() == 24 * min(10 - beat, 4)
    expect whistle.phase == if beat < 10 { :ringing } else { :numb }
    idle(edit round, 1)
  }
}

test "each later encore puts the sparks where they won the chorus, not where the first found them" {
  set_time_limit(120s)
  var round = won(:piri_piri)
  at_the_win = places(round)
  drum = round.seats[0].ring()
  drag(edit round, drum.center, round.pepper.bite_point())
  expect round.flock.count_in(drum) < 110
  for _ in 0..3 {
    fail_an_encore(edit round)
    round.gulp_water()
    round.tick(none)
    round.start_encore(1)
    expect places(round) == at_the_win
    idle(edit round, 4)
    expect round.flock.count_in(drum) >= 110 and round.band.ringing_count() == 5
  }
}

test "another encore brings back no spark, so a ring whose herd went to the yogurt stays silent" {
  var round = won(:jalapeno)
  spoonful = Circle { center: round.seats[0].ring().center, radius: 58.0 }
  spared = places(round).filter(place => not spoonful.has(place))
  round.spoon_yogurt(spoonful.center)
  round.dollops = []
  fail_an_encore(edit round)
  round.start_encore(1)
  expect places(round) == spared and round.quenched == 1000 - spared.size and spared.size < 900
  idle(edit round, 4)
  expect round.band.ringing() == [false, true, true]
}

test "yogurt that's still soaking puts out the sparks that go back into it" {
  var round = won(:jalapeno)
  fail_an_encore(edit round)
  round.spoon_yogurt(round.seats[0].ring().center)
  left = round.spark_count()
  round.start_encore(1)
  expect round.spark_count() == left
  round.tick(none)
  expect round.spark_count() < left - 100
}

test "another encore is only offered after three misses, and with sparks enough for every ring" {
  var round = won(:ghost)
  var cooled = spooned_down(calling_for(round, [0]), 589)
  cooled.start_encore(1)
  expect not cooled.offers_encore() and encore_of(cooled).stage == :over(:too_much_yogurt)

  fail_an_encore(edit round)
  expect spooned_down(round, 590).offers_encore()
  var short = spooned_down(round, 589)
  short.start_encore(1)
  expect not short.offers_encore() and encore_of(short).stage == :over(:three_misses)
}
