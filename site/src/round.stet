// One chili on one tongue: the sparks, the band that they set off, and what a player can do to
// them.
import random { Rng }
import ./alarm { Alarm }
import ./band { Band }
import ./beat { is_on_beat, ticks_per_beat }
import ./encore { Encore }
import ./flock { Flock }
import ./pepper { Pepper, Seat, sparks_per_bite }
import ./plane { Circle, Point }
import ./ripple { Ripple }
import ./spark { Spark }

pub const dollop_radius = 58.0
pub const soaking_ticks = ticks_per_beat

// A spoonful of yogurt, which puts out sparks until it has soaked in.
pub data Dollop { circle: Circle, ticks_left: Int = soaking_ticks }

pub type Round {
  pub readonly pepper: Pepper,
  // The band's alarms are in the same order as these.
  pub readonly seats: List<Seat>,
  pub readonly band: Band,
  pub readonly flock: Flock = Flock(),
  pub readonly ripple: Ripple? = none,
  pub readonly dollops: List<Dollop> = [],
  // The tick of the latest gulp of water.
  pub readonly last_gulp: Int? = none,
  pub readonly is_bitten: Bool = false,
  // How many sparks yogurt has put out.
  pub readonly quenched: Int = 0,
  pub readonly encore: Encore? = none,
  rng: Rng,
}
  claim @band.alarms.size == @seats.size
  // What's proved of a pepper's layout stays true for the whole round.
  claim @seats == @pepper.seats()
  claim every i, seat in @seats {
    @band.alarms[i].need == seat.need and @band.alarms[i].stamina == seat.stamina
  }
  // There's only ever one chili. Each of its sparks is on the tongue, or went to the yogurt.
  claim @quenched >= 0
  claim @flock.sparks.size + @quenched == if @is_bitten { 1000 } else { 0 }
  // A dollop is never larger than a spoonful, and never has more than a beat left to soak.
  claim every dollop in @dollops {
    dollop.circle.radius == 58.0 and 1 <= dollop.ticks_left <= 24
  }
  // Only the spoon brings yogurt, and only the spoon and its soaking cost any sparks.
  claim every pub method except [spoon_yogurt, tick] {
    @spark_count() >= old @spark_count()
      and @quenched == old @quenched
      and identical(@dollops, old @dollops)
  }
  // Only time, yogurt and the start of an encore change an alarm or a score.
  claim every pub method except [spoon_yogurt, tick, start_encore] {
    identical(@band, old @band) and identical(@encore, old @encore)
  }
  // Each of these says what it does to the sparks and their homes, and nothing else touches them.
  claim every pub method except [bite, gulp_water, spoon_yogurt, tick, start_encore] {
    identical(@flock, old @flock)
  }
  // An encore is never a chorus, so it can't be won.
  claim @band.is_encore == (@encore is not none)
  claim @is_bitten or @encore is none
  claim every pub method {
    if old @encore is not none { @encore is not none }
  }

// A pepper always spills the same way, so that two tries at it can be compared.
pub fn Round.new(pepper: Pepper) -> Round {
  claim result.seats == pepper.seats() and result.dollops.is_empty()
  claim every i, seat in result.seats {
    result.band.alarms[i].need == seat.need and result.band.alarms[i].is_fresh()
  }

  seats = pepper.seats()
  band = Band(seats.map(seat => Alarm(seat.need, seat.stamina)))
  Round { pepper, seats, band, rng: random.new(Int(pepper)) }
}

pub fn Round.spark_count(self) -> Int { @flock.sparks.size }

// How many sparks are inside each ring.
pub fn Round.crowds(self) -> List<Int> {
  claim result.size == @seats.size
  claim every i, seat in @seats {
    result[i] == @flock.sparks.count(spark => seat.ring().has(spark.position))
  }

  @seats.map(seat => @flock.count_in(seat.ring()))
}

pub fn Round.sparks_needed(self) -> Int { @seats.sum(seat => seat.need) }

// Whether there are too few to fill every ring.
fn Round.lacks_sparks(self) -> Bool { @spark_count() < @sparks_needed() }

// Whether just the players who are called for are ringing.
pub fn Round.is_call_met(self) -> Bool { @encore?.is_met(@band.ringing()) else false }

pub fn Round.is_encore_over(self) -> Bool { @encore?.is_over() else false }

// A round that lacks sparks is lost, but not while a bar that's under way may still be finished, or
// in the chorus.
pub fn Round.is_lost_to_yogurt(self) -> Bool {
  claim if @is_bitten and @band.together == 0 and not @is_call_met() {
    result == (1000 - @quenched < @seats.sum(seat => seat.need))
  }

  // Nobody is told to give up in the chorus, or while they have three quarters of the chili.
  claim if result { not @band.is_in_chorus() and @quenched > 250 }

  @is_bitten and @band.together == 0 and not @is_call_met() and @lacks_sparks()
}

pub fn Round.offers_encore(self) -> Bool {
  spec is_time = @band.is_in_chorus() or @encore?.stage == :over(:three_misses)
  claim result == (is_time and @spark_count() >= @seats.sum(seat => seat.need))

  // Nobody can lose an encore that they're still playing.
  claim if result { @encore is none or @is_encore_over() }

  (@band.is_in_chorus() or @encore?.stage == :over(:three_misses)) and not @lacks_sparks()
}

pub fn Round.bite(edit self) {
  claim if old @is_bitten { identical(self, old self) } else { @spark_count() == 1000 }

  if @is_bitten { return }
  @flock = Flock.spill(sparks_per_bite, @pepper.bite_point(), edit @rng)
  @is_bitten = true
}

// Lets one tick pass. `hand` is where the player is pressing on the cloth, if anywhere.
pub fn Round.tick(edit self, hand: Point?) {
  // No spark outlasts a tick in the yogurt.
  claim every dollop in old @dollops { @flock.count_in(dollop.circle) == 0 }

  // Soaking dollops put out the sparks that have moved into their circles, and no other.
  spec moved = moved_flock(old self, hand).sparks
  spec wet = (old @dollops).map(dollop => dollop.circle)
  spec dry = moved.filter(spark => not wet.any(circle => circle.has(spark.position)))

  // The tick that wins the chorus also makes each spark's place its home, and no other tick does.
  claim if @band.is_in_chorus() and not old @band.is_in_chorus() {
    identical(@flock.sparks, dry.map(spark => Spark { ..spark, home: spark.position }))
  } else {
    identical(@flock.sparks, dry)
  }

  // Each stays where it fell, until its time is up.
  spec lasting = (old @dollops).filter(dollop => dollop.ticks_left > 1)
  claim @dollops.size == lasting.size
  claim every i, left in @dollops {
    identical(left.circle, lasting[i].circle) and left.ticks_left == lasting[i].ticks_left - 1
  }

  // An alarm joins only on a beat, and only for sparks that are really in its ring.
  spec earlier = (old @band).alarms
  claim every i, alarm in @band.alarms {
    if alarm.phase == :ringing and earlier[i].phase != :ringing {
      @band.clock % ticks_per_beat == 0 and @flock.count_in(@seats[i].ring()) >= alarm.need
    }
  }

  claim every i, alarm in @band.alarms { alarm.vigor() >= earlier[i].vigor() - 1 }

  // Nobody is told that they've lost as they're about to win.
  claim if old @is_lost_to_yogurt() { not @band.is_in_chorus() }

  // The band gets one tick, with the sparks that are left in each ring, and nothing else.
  claim @band == ticked_band(old @band, @crowds())

  // An encore hears who really rang during this tick, once, and then goes on from how things stand.
  claim if old @encore is some(was) {
    @encore is some(encore)
      and identical(encore, ticked_encore(was, old @band, self))
      and encore.is_over() == (was.is_over() or encore.misses == 3 or @is_lost_to_yogurt())
  } else {
    @encore is none
  }

  if edit @encore is some(encore) { encore.listen(@band.ringing(), @band.clock + 1) }
  @ripple = hand.map(point => dragged(@ripple, point))
  @flock.tick(@pepper.fidget, @seats.map(Seat.ring), @ripple)
  @quench(@dollops.map(dollop => dollop.circle))
  @dollops = @dollops
    .filter(dollop => dollop.ticks_left > 1)
    .map(dollop => Dollop { ..dollop, ticks_left: dollop.ticks_left - 1 })
  was_in_chorus = @band.is_in_chorus()
  @band.tick(@crowds())
  if @band.is_in_chorus() and not was_in_chorus { @flock.mark_homes() }
  @go_on_with_encore()
}

fn dragged(ripple: Ripple?, hand: Point) -> Ripple {
  var moved = ripple else Ripple { center: hand }
  moved.follow(hand)
  moved
}

pub fn Round.drop_ripple(edit self) { @ripple = none }

pub fn Round.gulp_water(edit self) {
  claim @spark_count() == old @spark_count()
  claim every spark in @flock.sparks { spark.landing is not none }
  claim every i, spark in @flock.sparks { identical(spark.home, (old @flock).sparks[i].home) }

  @flock.scatter(edit @rng)
  @last_gulp = @band.clock
}

// Yogurt refreshes an alarm only if it covers the middle of its ring. Otherwise a dab on the rim
// would be a rescue with no price.
pub fn Round.spoon_yogurt(edit self, center: Point) {
  spec spoonful = Circle { center, radius: dollop_radius }
  claim @spark_count() == old @spark_count() - old @flock.count_in(spoonful)
  claim @flock.count_in(spoonful) == 0
  claim identical(
    @flock.sparks,
    (old @flock).sparks.filter(spark => not spoonful.has(spark.position)),
  )

  // It has a whole beat to soak, and takes none from the dollops that are already there.
  claim identical(@dollops, old @dollops + [Dollop { circle: spoonful, ticks_left: 24 }])
  claim @band.clock == old @band.clock and @band.together == old @band.together
  claim every i, alarm in @band.alarms {
    (alarm.phase == :ringing) == ((old @band).alarms[i].phase == :ringing)
  }

  claim every i, seat in @seats {
    if spoonful.has(seat.ring().center) {
      @band.alarms[i].is_fresh()
    } else {
      @band.alarms[i] == (old @band).alarms[i]
    }
  }

  // It can end an encore, but it scores nothing, and leaves an open call as it is.
  claim if old @encore is some(was) {
    @encore is some(encore)
      and encore.score == was.score
      and encore.misses == was.misses
      and encore.is_over() == (was.is_over() or was.misses == 3 or @is_lost_to_yogurt())
      and (was.stage != :calling or encore.is_over() or identical(encore, was))
  } else {
    @encore is none
  }

  circle = Circle { center, radius: dollop_radius }
  @dollops.push(Dollop { circle })
  @quench([circle])

  // The prover can do without these, but only by a long search.
  prove @flock.sparks.size == old @flock.sparks.size - old @flock.count_in(spoonful)
  prove identical(
    @flock.sparks,
    (old @flock).sparks.filter(spark => not spoonful.has(spark.position)),
  )
  @band.refresh(@seats.map(seat => circle.has(seat.ring().center)))
  @go_on_with_encore()
}

fn Round.quench(edit self, circles: [Circle]) { @quenched += @flock.quench(circles) }

// `seed` decides its calls.
pub fn Round.start_encore(edit self, seed: Int) {
  claim @pepper == old @pepper and @band.clock == old @band.clock

  // It brings back no spark that yogurt has put out, and starts or stops no alarm.
  claim @spark_count() == old @spark_count()
  claim every i, alarm in @band.alarms {
    (alarm.phase == :ringing) == ((old @band).alarms[i].phase == :ringing)
  }

  // The first finds the sparks where they lie. A later one sets each down at its home.
  claim if old @encore is none {
    identical(@flock, old @flock)
  } else if old @offers_encore() {
    every i, spark in @flock.sparks {
      identical(spark.position, (old @flock).sparks[i].home)
        and identical(spark.home, spark.position)
        and spark.landing is none
    }
  }

  claim if old @offers_encore() {
    (every alarm in @band.alarms { alarm.is_fresh() })
      and (old @encore is not none or every alarm in @band.alarms { alarm.phase == :ringing })
      and @encore is some(encore)
      and encore.score == 0
      and encore.misses == 0
      and encore.number() == 1
      and encore.waited == 0
      and not encore.is_over()
      and (encore.stage == :calling) == (@band.clock % 24 == 0)
  } else {
    identical(self, old self)
  }

  if not @offers_encore() { return }
  if @encore is not none { @flock.go_home() }
  @band.start_encore()
  @encore = Encore(seed)
  @go_on_with_encore()
}

fn Round.go_on_with_encore(edit self) {
  lacks_sparks = @lacks_sparks()
  if edit @encore is some(encore) {
    encore.go_on(@seats, @band.ringing(), is_on_beat(@band.clock), lacks_sparks)
  }
}

// The game never calls the rest of this file. These say what a tick should do to each part of a
// round, for `Round.tick`'s claims to hold it to, so keep them apart from its code.

// Where a tick would leave the sparks if there were no yogurt.
fn moved_flock(round: Round, hand: Point?) -> Flock {
  ripple = hand.map(point => dragged(round.ripple, point))
  var flock = round.flock
  flock.tick(round.pepper.fidget, round.seats.map(Seat.ring), ripple)
  flock
}

fn ticked_band(start: Band, crowds: [Int]) -> Band {
  require crowds.size == start.alarms.size

  var band = start
  band.tick(crowds)
  band
}

fn ticked_encore(start: Encore, before: Band, after: Round) -> Encore {
  var encore = start
  encore.listen(before.ringing(), after.band.clock)
  lacks_sparks = after.spark_count() < after.seats.sum(seat => seat.need)
  encore.go_on(after.seats, after.band.ringing(), after.band.clock % 24 == 0, lacks_sparks)
  encore
}
