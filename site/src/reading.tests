import ./staging { calling_for, silence, spooned_down, won }

const seat = Seat { player: :chimes, x: 400, y: 400, need: 60, stamina: 8 }

// The alarm has rung for this many beats, and now has this crowd.
fn after_ringing(beats: Int, crowd: Int = 60) -> Reading {
  var alarm = Alarm(60, 8)
  for tick in 0..=beats * 24 { alarm.tick(60, tick % 24 == 0) }
  Reading { seat, alarm, crowd }
}

fn summary(reading: Reading) -> (Text, F64, F64) {
  (reading.caption(), reading.gauge(), reading.strength())
}

test "an alarm's caption, gauge and strength follow it through its life" {
  expect summary(Reading { seat, alarm: Alarm(60, 8), crowd: 15 }) == ("15 / 60", 0.25, 1.0)
  expect summary(Reading { seat, alarm: Alarm(60, 8), crowd: 90 }) == ("90 / 60", 1.0, 1.0)
  expect summary(after_ringing(2)) == ("6 beats", 0.75, 1.0)
  expect summary(after_ringing(7)) == ("Fading: 1", 0.125, 0.25)
  expect summary(after_ringing(8)) == ("Numb", 0.0, 0.0)
  expect summary(after_ringing(8, crowd: 59)) == ("Resting", 0.0, 0.0)
}

test "a fading alarm gets its color back in the chorus" {
  expect summary(Reading { ..after_ringing(7), is_in_chorus: true }) == ("In chorus", 1.0, 1.0)
}

test "a touchy alarm's tag says how long it will last" {
  expect Reading { seat, alarm: Alarm(60, 8), crowd: 15 }.tag() == "15 / 60\n8 beats"
  expect Reading { ..after_ringing(2), is_in_chorus: true }.tag() == "Chimes"
}

test "a numb alarm's tag gives its name, and so does every tag during a pause" {
  expect after_ringing(8).tag(is_paused: each(false, true)) == "Chimes\nNumb"
  expect after_ringing(8, crowd: 59).tag() == "Chimes\nResting"
  expect after_ringing(7).tag() == "Fading: 1"
  expect after_ringing(7).tag(is_paused: true) == "Chimes\nFading: 1"
  expect Reading { seat, alarm: Alarm(60, 8), crowd: 15 }.tag(is_paused: true)
    == "Chimes\n15 / 60\n8 beats"
  expect Reading { ..after_ringing(2), is_in_chorus: true }.tag(is_paused: true) == "Chimes"
}

test "a call tells each player whether to join, play on, stop or stay out" {
  var round = calling_for(won(:cayenne), [0, 1])
  for index in [1, 2] { silence(edit round, index) }
  expect readings(round).filter_map(Reading.cue) == [:play_on, :join, :stay_out, :stop]
  expect readings(spooned_down(round, 379)).all(reading => reading.cue() is none)
  expect readings(won(:cayenne)).all(reading => reading.cue() is none)
}
