import ../alarm { Alarm }
import ./timbre { layers }

fn whistle_after(ticks: Int) -> Reading {
  seat = Pepper.cayenne.seats()[3]
  var alarm = Alarm(70, 10)
  for _ in 0..=ticks { alarm.tick(70, true) }
  Reading { seat, alarm, crowd: 70 }
}

fn heard(reading: Reading) -> List<(Voice, Int, F64)> {
  sounds_at(96, :cayenne, [reading]).map(sound => (sound.voice, sound.pitch, sound.volume))
}

test "an alarm plays its part more softly as it fades, and not at all once it's numb" {
  expect heard(whistle_after(0)) == [(:band(:tin_whistle), 74, 1.0), (:pulse, 62, 1.0)]
  expect heard(whistle_after(8 * 24)) == [(:band(:tin_whistle), 74, 0.5), (:pulse, 62, 1.0)]
  expect heard(whistle_after(10 * 24)) == [(:pulse, 62, 1.0)]
}

test "every ringing alarm plays every note of its part, before the chorus and during it" {
  pepper = each(Pepper.all)
  is_in_chorus = each(false, true)
  readings = pepper.seats().map(seat => {
    var alarm = Alarm(seat.need, seat.stamina)
    alarm.tick(seat.need, true)
    Reading { seat, alarm, crowd: seat.need, is_in_chorus }
  })

  for (player, part) in tune_for(pepper).parts {
    var played = 0
    for tick in 0..part.split(' ').list().size * 96 {
      played += sounds_at(tick, pepper, readings).count(sound => sound.voice == :band(player))
    }

    expect played == part.bytes.count(mark => mark is '1'..='9' | 'a'..='c')
  }
}

test "no instrument is silent, or a great deal softer than the pulse" {
  volume = layers(:band(each(Player.all))).sum(layer => layer.volume)
  expect volume > layers(:pulse).sum(layer => layer.volume) / 4.0
}
