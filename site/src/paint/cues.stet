// Shows on each ring what the open call asks of it.
import browser
import vectors { vec2 }
import ../reading { Reading }
import ./drawing { Pen, circle, label, polygon, stroke }
import ./dye { chili, cream, lime, midnight }

// A ring that's called has a hoop around it, and any other is struck through.
pub fn draw_mark(pen: Pen, reading: Reading) {
  ring = reading.seat.ring()
  is_called = reading.is_called else return
  if is_called {
    // It leaves a touchy ring's thorns in view.
    circle(pen, ring.center, ring.radius + if reading.seat.is_touchy() { 28.0 } else { 17.0 })
  } else {
    slant = vec2(0.8, -0.8) * ring.radius
    polygon(pen, [ring.center - slant, ring.center + slant])
  }

  stroke(pen, midnight, 13.0)
  stroke(pen, if is_called { lime } else { cream }, 8.0)
}

// Only a ring that has to change gets a word. `size` is that of its letters.
pub fn draw_word(pen: Pen, reading: Reading, size: F64) {
  cue = reading.cue() else return
  (ink, paper) = match cue {
    :join => (midnight, lime)
    :stop => (chili.mix(midnight, 0.2), cream)
    :play_on | :stay_out => return
  }

  label(pen, cue.words, reading.seat.ring().center, size, ink, paper)
}
