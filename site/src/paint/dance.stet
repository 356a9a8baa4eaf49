// The music made visible, so that the game can be played with the sound off.
import browser
import ../beat { ticks_per_bar, ticks_per_beat }
import ../music/songbook { tune_for }
import ../plane { Point, direction }
import ../reading { Reading }
import ../round { Round }
import ./drawing { Pen, circle, fill, placed, stroke }
import ./dye { Dye, cream, hibiscus, marigold, water }

const echo_ticks = 26
const petal_dyes = [marigold, hibiscus, cream, water]

// Each note that an alarm plays sends out a ring.
pub fn echoes(pen: Pen, round: Round, reading: Reading, time: F64) {
  if not reading.is_ringing() { return }

  ring = reading.seat.ring()
  tune = tune_for(round.pepper)
  for tick in max(round.band.clock - echo_ticks + 1, 0)..=round.band.clock {
    if tune.note_at(reading.seat.player, tick) is none { continue }

    age = (time - F64(tick)) / F64(echo_ticks)
    circle(pen, ring.center, ring.radius + 12.0 + 62.0 * age.sqrt())
    stroke(pen, marigold, 1.0 + 6.0 * (1.0 - age), opacity: (1.0 - age) * reading.strength())
  }
}

// In the chorus, each alarm throws a ring of petals on every beat, and they fly for a bar.
pub fn petals(pen: Pen, center: Point, time: F64) {
  latest_beat = (time / F64(ticks_per_beat)).to_int_clamped()
  for beat in latest_beat - 3..=latest_beat {
    age = (time - F64(beat * ticks_per_beat)) / F64(ticks_per_bar)
    pen.begin_path()
    for i in 0..18 {
      turns = (F64(i) + F64(beat) / 2.0) / 18.0 + age * 0.12
      placed(
        pen,
        center + direction(turns) * (55.0 + 170.0 * age),
        turns,
        () => petal(pen, 17.0 * (1.0 - age * age)),
      )
    }

    fill(pen, petal_dyes[beat.floor_mod(4)])
  }
}

pub fn petal(pen: Pen, size: F64) {
  pen.move_to(-size, 0)
  pen.quadratic_curve_to(0, -size * 0.8, size, 0)
  pen.quadratic_curve_to(0, size * 0.8, -size, 0)
}
