// One chili on one tongue: the sparks, the band that they set off, and what a player can do to
// them.
import random { Rng }
import ./alarm { Alarm }
import ./band { Band }
import ./beat { ticks_per_beat }
import ./flock { Flock }
import ./pepper { Pepper, Seat, sparks_per_bite }
import ./plane { Point }
import ./ripple { Ripple }

pub type Round {
  pub readonly pepper: Pepper,
  // The band's alarms are in the same order as these.
  pub readonly seats: List<Seat>,
  pub readonly band: Band,
  pub readonly flock: Flock = Flock(),
  pub readonly ripple: Ripple? = none,
  pub readonly is_bitten: Bool = false,
  rng: Rng,
}
  claim @band.alarms.size == @seats.size
  // There's only ever one chili.
  claim @flock.sparks.size == if @is_bitten { 1000 } else { 0 }

// A pepper always spills the same way, so that two tries at it can be compared.
pub fn Round.new(pepper: Pepper) -> Round {
  seats = pepper.seats()
  band = Band(seats.map(seat => Alarm(seat.need, seat.stamina)))
  Round { pepper, seats, band, rng: random.new(Int(pepper)) }
}

pub fn Round.spark_count(self) -> Int { @flock.sparks.size }

// How many sparks are inside each ring.
pub fn Round.crowds(self) -> List<Int> { @seats.map(seat => @flock.count_in(seat.ring())) }

pub fn Round.bite(edit self) {
  claim if old @is_bitten { identical(self, old self) } else { @spark_count() == 1000 }

  if @is_bitten { return }
  @flock = Flock.spill(sparks_per_bite, @pepper.bite_point(), edit @rng)
  @is_bitten = true
}

// Lets one tick pass. `hand` is where the player is pressing on the cloth, if anywhere.
pub fn Round.tick(edit self, hand: Point?) {
  claim @spark_count() == old @spark_count()
  claim every i, alarm in @band.alarms {
    before = (old @band).alarms[i]
    has_joined = alarm.phase == :ringing and before.phase != :ringing
    alarm.vigor() >= before.vigor() - 1 and (not has_joined or @band.clock % ticks_per_beat == 0)
  }

  @ripple = hand.map(point => dragged(@ripple, point))
  @flock.tick(@pepper.fidget, @seats.map(Seat.ring), @ripple)
  @band.tick(@crowds())
}

fn dragged(ripple: Ripple?, hand: Point) -> Ripple {
  var moved = ripple else Ripple { center: hand }
  moved.follow(hand)
  moved
}
