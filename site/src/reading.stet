// What a player is told about each alarm. The cloth and the list of the band both show this.
import ./alarm { Alarm, fade_ticks, rest_ticks }
import ./beat { ticks_per_beat }
import ./pepper { Seat }
import ./round { Round }

pub type Status = waiting | ready | playing | fading | numb | resting

// What a call asks of one player.
pub table Cue | words: Str | is_called: Bool {
  join        | "Join"     | true
  play_on     | "Play on"  | true
  stop        | "Stop"     | false
  stay_out    | "Stay out" | false
}

pub data Reading {
  seat: Seat,
  alarm: Alarm,
  crowd: Int,
  is_in_chorus: Bool = false,
  // This is none unless a call is open.
  is_called: Bool? = none,
}

pub fn readings(round: Round) -> List<Reading> {
  claim result.size == round.seats.size
  claim every i, reading in result {
    reading.seat == round.seats[i]
      and reading.alarm == round.band.alarms[i]
      and reading.crowd == round.flock.count_in(round.seats[i].ring())
      and reading.is_in_chorus == round.band.is_in_chorus()
      and reading.is_called == round.encore?.calls_for(i)
  }

  crowds = round.crowds()
  is_in_chorus = round.band.is_in_chorus()
  List.filled_by(crowds.size, i => {
    Reading {
      seat: round.seats[i],
      alarm: round.band.alarms[i],
      crowd: crowds[i],
      is_in_chorus,
      is_called: round.encore?.calls_for(i),
    }
  })
}

pub fn Reading.status(self) -> Status {
  is_crowded = @crowd >= @alarm.need
  match @alarm.phase {
    :quiet => if is_crowded { :ready } else { :waiting }
    :ringing => if @alarm.is_fading() and not @is_in_chorus { :fading } else { :playing }
    :numb => if is_crowded { :numb } else { :resting }
  }
}

pub fn Reading.is_ringing(self) -> Bool { @alarm.phase == :ringing }

pub fn Reading.cue(self) -> Cue? {
  claim result?.is_called == @is_called
  claim (result == :join) == (@is_called == true and @alarm.phase != :ringing)
  claim (result == :stop) == (@is_called == false and @alarm.phase == :ringing)

  match (try @is_called, @is_ringing()) {
    (true, false) => :join
    (true, true) => :play_on
    (false, true) => :stop
    (false, false) => :stay_out
  }
}

// How much of its color and its loudness it has, from 0 to 1.
pub fn Reading.strength(self) -> F64 {
  // Touchy or not, it has all of it until its last 96 ticks, and loses an equal share in each.
  claim if @is_in_chorus or @alarm.energy >= 96 {
    result == 1.0
  } else {
    (result * 96.0 - F64(@alarm.energy)).abs() <= 1e-9
  }

  if @is_in_chorus { 1.0 } else { F64(@alarm.vigor()) / F64(fade_ticks) }
}

// From 0 to 1: how full a quiet ring is, how much a ringing one has left, or how rested a numb one
// is.
pub fn Reading.gauge(self) -> F64 {
  match @alarm.phase {
    :quiet => min(F64(@crowd) / F64(@alarm.need), 1.0)
    :ringing if @is_in_chorus => 1.0
    :ringing => F64(@alarm.energy) / F64(@alarm.full_energy())
    :numb => F64(@alarm.rested) / F64(rest_ticks)
  }
}

fn Reading.beats_left(self) -> Int { @alarm.energy.ceil_div(ticks_per_beat) }

pub fn Reading.caption(self) -> Text {
  match @status() {
    :waiting | :ready => "{@crowd} / {@alarm.need}"
    :playing if @is_in_chorus => "In chorus"
    :playing => "{@beats_left()} beats"
    :fading => "Fading: {@beats_left()}"
    :numb => "Numb"
    :resting => "Resting"
  }
}

// What's written under its ring. A touchy one says how long it will last, so that a player can
// plan. That has a line of its own, since on a phone a wider tag would run into the next one.
pub fn Reading.tag(self, is_paused: Bool = false) -> Text {
  if @is_in_chorus { return @seat.player.title }

  var lines: List<Text> = [@caption()]
  if is_paused or @alarm.phase == :numb { lines.insert(0, @seat.player.title) }
  if @seat.is_touchy() and @alarm.phase == :quiet {
    lines.push(@beats_left().with_noun("beat", "beats"))
  }

  lines.join("\n")
}
