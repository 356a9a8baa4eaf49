// Draws the alarms, as marigold rings that spin while they play and turn to ash as they tire.
import browser
import math { tau }
import vectors { vec2 }
import ../plane { direction, origin }
import ../reading { Reading, Status }
import ../tongue { picture_height }
import ./dye { Dye, ash, chili, cream, hibiscus, marigold, midnight, sky }
import ./drawing { Pen, circle, fill, label, label_height, placed, polygon, stipple, stroke }

const turns_per_tick = 1.0 / 144.0

table accent(status: Status) -> Dye {
  :waiting or :ready => cream
  :playing           => marigold
  :fading            => chili.mix(cream, 0.35)
  :numb or :resting  => sky
}

// `time` is in ticks.
pub fn draw(pen: Pen, reading: Reading, time: F64) {
  // Every ring's rim and motif turn from marigold to ash as its strength goes.
  spec faded = ash.mix(marigold, reading.strength())
  claim plate called
  claim before plate(_, _, used) { identical(used, faded) }
  claim before petals(_, _, used) { identical(used, faded) }
  claim before sunburst(_, _, used) { identical(used, faded) }
  claim before pinwheel(_, _, used) { identical(used, faded) }

  ring = reading.seat.ring()
  dye = ash.mix(marigold, reading.strength())
  turns = if reading.is_ringing() { time * turns_per_tick } else { 0.0 }

  placed(pen, ring.center, turns, () => {
    if reading.is_ringing() { glow(pen, ring.radius, reading.strength()) }
    if reading.seat.is_touchy() { thorns(pen, ring.radius, reading.strength()) }
    plate(pen, ring.radius, dye)
    match reading.seat.player.family {
      :bell => petals(pen, ring.radius, dye)
      :drum => sunburst(pen, ring.radius, dye)
      :whistle => pinwheel(pen, ring.radius, dye)
    }
  })

  gauge(pen, reading)
}

fn glow(pen: Pen, radius: F64, strength: F64) {
  light = pen.create_radial_gradient(0, 0, radius, 0, 0, radius + 48.0)
  light.add_color_stop(0, marigold.css(opacity: 0.6 * strength))
  light.add_color_stop(1, marigold.css(opacity: 0.0))
  circle(pen, origin, radius + 48.0)
  pen.fill_style = light
  pen.fill()
}

fn thorns(pen: Pen, radius: F64, strength: F64) {
  polygon(pen, List.filled_by(36, i => direction(F64(i) / 36.0) * (radius + F64(i % 2 * 14 + 9))))
  fill(pen, ash.mix(hibiscus.mix(cream, 0.3), strength))
}

fn plate(pen: Pen, radius: F64, dye: Dye) {
  circle(pen, origin, radius + 11.0)
  fill(pen, midnight)
  circle(pen, origin, radius - 3.0)
  stroke(pen, dye, 6.0)
  circle(pen, origin, 19.0)
  stipple(pen, dye, 5.0, tau * 19.0 / 12.0)
  circle(pen, origin, 8.0)
  stroke(pen, dye, 4.0)
}

// Each motif repeats twelve times, and a ring turns by two repeats in a beat. So it's back in its
// resting pose on every beat, which is when it starts and stops.
fn repeat_around(pen: Pen, draw_one: fn()) {
  pen.begin_path()
  for i in 0..12 { placed(pen, origin, F64(i) / 12.0, draw_one) }
}

fn petals(pen: Pen, radius: F64, dye: Dye) {
  repeat_around(pen, () => {
    pen.move_to(25, 0)
    pen.arc(radius - 16.0, 0, 7.5, -2.0, 2.0)
  })

  fill(pen, dye)
}

fn sunburst(pen: Pen, radius: F64, dye: Dye) {
  repeat_around(pen, () => {
    pen.move_to(26, 0)
    pen.line_to(radius - 10.0, -radius / 6.0)
    pen.line_to(radius - 10.0, radius / 6.0)
  })

  fill(pen, dye)
}

fn pinwheel(pen: Pen, radius: F64, dye: Dye) {
  repeat_around(pen, () => {
    pen.move_to(27, 0)
    pen.quadratic_curve_to(radius - 12.0, 0, radius - 15.0, 17)
  })

  stroke(pen, dye, 5.0)
}

fn gauge(pen: Pen, reading: Reading) {
  if reading.gauge() == 0.0 { return }

  ring = reading.seat.ring()
  pen.begin_path()
  pen.arc(
    ring.center.x,
    ring.center.y,
    ring.radius + 5.5,
    -tau / 4.0,
    tau * (reading.gauge() - 0.25),
  )
  stroke(pen, accent(reading.status()), 4.5)
}

// The tag that hangs below a ring. `size` is that of its letters.
pub fn draw_tag(pen: Pen, reading: Reading, size: F64, is_paused: Bool) {
  ring = reading.seat.ring()
  top = ring.center.y + ring.radius + 12.0
  dye = accent(reading.status())
  (ink, paper) = if reading.status() is :waiting | :resting {
    (dye, midnight)
  } else {
    (midnight, dye)
  }

  // Under a ring at the very tip, there's only room for one line.
  tag = reading.tag(is_paused: is_paused)
  has_room = top + label_height(tag.lines().size, size) < picture_height - 5.0
  text = if has_room { tag } else { tag.replace("\n", " · ") }
  label(pen, text, vec2(ring.center.x, top + size * 0.7), size, ink, paper)
}
