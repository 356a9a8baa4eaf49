// What's seen when a call is answered or missed. Times are in ticks.
import browser
import vectors { vec2 }
import ../beat { ticks_per_beat }
import ../encore { Verdict }
import ../plane { Point, direction }
import ../tongue { picture_height, picture_width }
import ./dance { petal }
import ./drawing { Pen, fill, label, placed }
import ./dye { ash, cream, lime, midnight }

const flourish_ticks = 2 * ticks_per_beat

// No tongue has a ring here.
const center: Point = vec2(430.0, 490.0)

// From 0 to 1, for as long as it lasts.
fn age_of(verdict: Verdict, time: F64) -> F64? {
  age = (time - F64(verdict.tick)) / F64(flourish_ticks)
  if age < 1.0 { age } else { none }
}

pub fn draw(pen: Pen, verdict: Verdict, time: F64) {
  age = age_of(verdict, time) else return
  if verdict.is_answer { burst(pen, age) } else { ashfall(pen, age) }
}

fn burst(pen: Pen, age: F64) {
  for (dye, pace) in [(lime, 480.0), (cream, 320.0)] {
    pen.begin_path()
    for i in 0..24 {
      turns = F64(i) / 24.0
      place = center + direction(turns) * (60.0 + pace * age.sqrt())
      placed(pen, place, turns, () => petal(pen, 34.0 * (1.0 - age * age)))
    }

    fill(pen, dye)
  }
}

fn ashfall(pen: Pen, age: F64) {
  pen.fill_style = ash.css(opacity: 0.6 * (1.0 - age))
  pen.fill_rect(0, 0, picture_width, picture_height)
  pen.begin_path()
  for i in 0..48 {
    place = vec2(100.0 + 14.0 * F64(i), 190.0 + F64(i * 19 % 48) * 13.0 + 260.0 * age * age)
    placed(pen, place, 0.25, () => petal(pen, 24.0 * (1.0 - age * age)))
  }

  fill(pen, ash.mix(cream, 0.4))
}

// This stays still, so it's also shown to those who ask for less motion. `size` is that of a tag's
// letters.
pub fn draw_word(pen: Pen, verdict: Verdict, time: F64, size: F64) {
  if age_of(verdict, time) is none { return }

  if verdict.is_answer {
    label(pen, "Bravo! +1", center, 1.4 * size, midnight, lime)
  } else {
    label(pen, "Missed", center, 1.4 * size, cream, ash)
  }
}
