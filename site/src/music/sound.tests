import ../alarm { Alarm }

fn whistle_after(ticks: Int) -> Reading {
  seat = Pepper.cayenne.seats()[3]
  var alarm = Alarm(70, 10)
  for _ in 0..=ticks { alarm.tick(70, true) }
  Reading { seat, alarm, crowd: 70 }
}

fn heard(reading: Reading) -> List<(Voice, Int, F64)> {
  sounds_at(96, :cayenne, [reading]).map(sound => (sound.voice, sound.pitch, sound.volume))
}

test "an alarm plays its part more softly as it fades, and not at all once it's numb" {
  expect heard(whistle_after(0)) == [(:band(:tin_whistle), 74, 1.0), (:pulse, 62, 1.0)]
  expect heard(whistle_after(8 * 24)) == [(:band(:tin_whistle), 74, 0.5), (:pulse, 62, 1.0)]
  expect heard(whistle_after(10 * 24)) == [(:pulse, 62, 1.0)]
}
