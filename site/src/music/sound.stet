// What there is to hear at each tick.
import ../beat { is_on_beat }
import ../pepper { Pepper }
import ../player { Player }
import ../reading { Reading }
import ../tongue
import ./songbook { tune_for }

pub type Voice = band(Player) | pulse | crunch | gulp | plop | cheer | bravo | groan

// `pan` goes from -1 on the left to 1 on the right. `seconds` only matters to a voice that's blown.
pub data Sound {
  voice: Voice,
  pitch: Int = 60,
  volume: F64 = 1.0,
  pan: F64 = 0.0,
  seconds: F64 = 0.0,
}

// A soft pulse marks each beat, so that a player can feel it before anyone has joined.
pub fn sounds_at(tick: Int, pepper: Pepper, readings: [Reading]) -> List<Sound> {
  // An instrument is only heard while its alarm rings, and only as loud as that is strong.
  claim every sound in result {
    if sound.voice is :band(player) {
      any reading in readings {
        reading.seat.player == player
          and reading.alarm.phase == :ringing
          and identical(sound.volume, reading.strength())
      }
    }
  }

  var sounds = readings.filter_map(reading => sound_of(reading, tick, pepper))
  if is_on_beat(tick) {
    sounds.push(Sound { voice: :pulse, pitch: tune_for(pepper).tonic })
  }

  sounds
}

fn sound_of(reading: Reading, tick: Int, pepper: Pepper) -> Sound? {
  claim if reading.alarm.phase != :ringing { result is none }

  if not reading.is_ringing() { return none }
  note = try tune_for(pepper).note_at(reading.seat.player, tick)
  Sound {
    voice: :band(reading.seat.player),
    pitch: note.pitch,
    volume: reading.strength(),
    pan: F64(reading.seat.x - tongue.middle) / F64(2 * tongue.half_width),
    seconds: F64(note.ticks) * pepper.tick_seconds(),
  }
}
