// All of a tongue's alarms, the clock that they share, and the full chorus that wins the game.
import ./alarm { Alarm }
import ./beat { is_on_beat, ticks_per_bar, ticks_per_beat }

pub type Band {
  pub readonly alarms: List<Alarm>,
  // The ticks that have passed.
  pub readonly clock: Int = 0,
  // The ticks in a row for which every alarm has rung. A whole bar of them is a full chorus.
  pub readonly together: Int = 0,
  // There's no second chorus, so an encore doesn't count those ticks.
  pub readonly is_encore: Bool = false,
}
  claim @clock >= 0 and 0 <= @together <= ticks_per_bar
  claim if @is_encore { @together == 0 }
  claim if @together > 0 {
    every alarm in @alarms { alarm.phase == :ringing }
  }

pub fn Band.new(take alarms: List<Alarm>) -> Band { Band { alarms } }

pub fn Band.is_in_chorus(self) -> Bool { @together == ticks_per_bar }

pub fn Band.ringing_count(self) -> Int { @alarms.count(alarm => alarm.phase == :ringing) }

pub fn Band.ringing(self) -> List<Bool> {
  claim result.size == @alarms.size
  claim every i, alarm in @alarms { result[i] == (alarm.phase == :ringing) }

  @alarms.map(alarm => alarm.phase == :ringing)
}

// Lets one tick pass. `crowds` has the number of sparks in each alarm's ring.
pub fn Band.tick(edit self, crowds: [Int]) {
  require crowds.size == @alarms.size
  spec before = old self
  claim @clock == before.clock + 1 and @alarms.size == before.alarms.size
  claim @is_encore == before.is_encore

  // Nobody joins between beats, or without enough sparks.
  claim every i in 0..@alarms.size {
    if @alarms[i].phase == :ringing and before.alarms[i].phase != :ringing {
      @clock % ticks_per_beat == 0 and crowds[i] >= @alarms[i].need
    }
  }

  // Nobody fades by more than a shade, so nobody goes numb from full color.
  claim every i in 0..@alarms.size { @alarms[i].vigor() >= before.alarms[i].vigor() - 1 }

  // Outside the chorus, each alarm gets one tick of its own, so all that `Alarm.tick` claims holds
  // here too.
  claim every i, alarm in before.alarms {
    @alarms[i]
      == if before.is_in_chorus() { alarm } else { ticked(alarm, crowds[i], @clock % 24 == 0) }
  }

  // No tick ends a chorus. Before it, one silent alarm starts the count over.
  claim if before.is_in_chorus() {
    @is_in_chorus()
  } else if not @is_encore and @alarms.all(alarm => alarm.phase == :ringing) {
    @together == before.together + 1
  } else {
    @together == 0
  }

  @clock += 1
  if @is_in_chorus() { return }

  var alarms = @alarms
  for i in 0..alarms.size { alarms[i].tick(crowds[i], is_on_beat(@clock)) }
  is_together = not @is_encore and alarms.all(alarm => alarm.phase == :ringing)
  @together = if is_together { @together + 1 } else { 0 }
  @alarms = alarms
}

// Only a claim calls this.
fn ticked(start: Alarm, crowd: Int, is_beat: Bool) -> Alarm {
  var alarm = start
  alarm.tick(crowd, is_beat)
  alarm
}

// `chosen` has a Bool for each alarm.
pub fn Band.refresh(edit self, chosen: [Bool]) {
  require chosen.size == @alarms.size
  claim @alarms.size == old @alarms.size
  claim every i, alarm in @alarms {
    if chosen[i] { alarm.is_fresh() } else { alarm == (old @alarms)[i] }
  }

  claim every i, alarm in @alarms {
    (alarm.phase == :ringing) == ((old @alarms)[i].phase == :ringing)
  }

  for i, edit alarm in @alarms {
    if chosen[i] { alarm.refresh() }
  }
}

// After another encore some alarms may be silent, and those still have to join on a beat.
pub fn Band.start_encore(edit self) {
  require @is_in_chorus() or @is_encore
  claim @is_encore and @clock == old @clock and @alarms.size == old @alarms.size
  claim every i, alarm in @alarms {
    alarm.is_fresh() and (alarm.phase == :ringing) == ((old @alarms)[i].phase == :ringing)
  }

  for edit alarm in @alarms { alarm.refresh() }
  @together = 0
  @is_encore = true
}

// Wherever the clock stands, a band wins within five beats if its alarms are crowded and have six
// beats left, as fresh ones do. The game never calls this. It is here for its claim.
pub fn after_five_beats(start: Band, crowds: [Int]) -> Band {
  // If these were only guarded, a caller's claim would hold for any band that they turned away.
  proved require crowds.size == start.alarms.size and not start.is_encore
  proved require every i in 0..crowds.size {
    start.alarms[i].energy >= 6 * ticks_per_beat and crowds[i] >= start.alarms[i].need
  }

  claim result.is_in_chorus()

  spec first_beat = ticks_per_beat - start.clock % ticks_per_beat
  var band = start
  for passed in 0..5 * ticks_per_beat {
    invariant every i in 0..crowds.size {
      crowds[i] >= band.alarms[i].need and band.alarms[i].energy >= 6 * ticks_per_beat - passed
    }

    invariant band.is_in_chorus() or band.together > passed - first_beat

    band.tick(crowds)
  }

  band
}

// No band that has yet to win is beyond saving. However tired or numb it is, five beats with every
// ring short of sparks and five with every ring crowded bring the chorus. This too is here for its
// claim.
pub fn after_a_comeback(start: Band, stragglers: [Int], crowds: [Int]) -> Band {
  require stragglers.size == start.alarms.size and crowds.size == start.alarms.size
  require not start.is_encore
  require every i, alarm in start.alarms { stragglers[i] < alarm.need <= crowds[i] }
  claim result.is_in_chorus()

  // An alarm may go numb before the first beat can stop it, so its rest may only start then.
  spec first_beat = ticks_per_beat - start.clock % ticks_per_beat
  var band = start
  for passed in 0..5 * ticks_per_beat {
    invariant every i in 0..crowds.size { band.alarms[i].need == start.alarms[i].need }
    invariant if not band.is_in_chorus() and passed >= first_beat {
      every i in 0..crowds.size { has_rested(band.alarms[i], passed - first_beat) }
    }

    band.tick(stragglers)
  }

  if band.is_in_chorus() { band } else { after_five_beats(band, crowds) }
}

spec fn has_rested(alarm: Alarm, ticks: Int) -> Bool {
  match alarm.phase {
    :quiet => alarm.energy >= min(2 * ticks, 6 * ticks_per_beat)
    :ringing => false
    :numb => alarm.rested >= ticks
  }
}
