// Draws the ripple as a fold in the cloth, and the rings that spread from it.
import browser
import math { tau }
import vectors { vec2 }
import ../plane { Point, origin }
import ../ripple { reach }
import ../tongue { middle, picture_height, picture_width, root }
import ./drawing { Pen, circle, label, stipple, stroke }
import ./dye { cream, midnight, sky }

const wake_ticks = 26.0
const ticks_between_waves = 3.0

data Wave { center: Point, start: F64 }

pub type Wake { waves: List<Wave> = [] }

pub fn Wake.new() -> Wake { Wake {} }

// `time` is in ticks, and goes back to 0 with each round.
pub fn Wake.follow(edit self, ripple: Point?, time: F64) {
  @waves.retain(wave => 0.0 <= time - wave.start < wake_ticks)
  center = ripple else return
  if @waves.all(wave => time - wave.start >= ticks_between_waves) {
    @waves.push(Wave { center, start: time })
  }
}

pub fn Wake.draw(self, pen: Pen, time: F64) {
  for wave in @waves {
    age = (time - wave.start) / wake_ticks
    crease(pen, wave.center, reach + 46.0 * age, 0.5 * (1.0 - age))
  }
}

// A circular ridge, lit from above.
fn crease(pen: Pen, center: Point, radius: F64, opacity: F64) {
  circle(pen, center, radius + 3.0)
  stroke(pen, midnight, 5.0, opacity: opacity)
  circle(pen, center, radius)
  stroke(pen, sky, 2.0, opacity: opacity * 0.7)
}

// Rings of the print are drawn again, by turns magnified and shrunk, so that the cloth puckers.
pub fn pucker(pen: Pen, cloth: HTMLCanvasElement, center: Point, time: F64) {
  for fold in 0..4 {
    radius = reach + 14.0 - F64(fold) * 16.0
    zoom = 1.15 + 0.2 * (time * 0.25 + F64(fold) * 2.4).sin()
    corner = center * (1.0 - zoom)
    pen.save()
    circle(pen, center, radius)
    pen.clip()
    pen.draw_image(cloth, corner.x, corner.y, picture_width * zoom, picture_height * zoom)
    pen.restore()
    crease(pen, center, radius, 0.6)
  }
}

// Shows just which sparks the ripple has hold of.
pub fn outline(pen: Pen, center: Point, opacity: F64) {
  circle(pen, center, reach)
  stipple(pen, cream, 4.5, tau * reach / 30.0, opacity: opacity)
}

// Says how many sparks are inside that outline. `size` is that of the digits.
pub fn headcount(pen: Pen, count: Int, center: Point, size: F64) {
  label(pen, "{count}", headcount_place(center, size), size, midnight, cream)
}

// A fingertip is wider than the circle on a phone, so the number stands well above it. Near the
// teeth, where a sign could hide it, it swings round to the side.
fn headcount_place(center: Point, size: F64) -> Point {
  away = reach + 2.0 * size
  rise = min(away, center.y - F64(root) - size / 2.0)
  aside = (away * away - rise * rise).sqrt()
  center + vec2(if center.x < F64(middle) { aside } else { -aside }, -rise)
}

test "on a phone, the count is 39 pixels from the finger, and never under a sign or off the side" {
  center = vec2(each(90.0, 429.0, 430.0, 770.0), each(190.0, 262.0, 315.0, 317.0, 965.0))
  place = headcount_place(center, 28.0)
  expect (place - center).length() * 304.0 / 860.0 > 39.0 and place.y < center.y + 15.0
  expect place.y > 200.0 and 90.0 <= place.x <= 770.0
}

test "a wake dies away, and doesn't last into the next round" {
  var wake = Wake()
  for tick in 100..110 { wake.follow(origin, F64(tick)) }
  expect wake.waves.map(wave => wave.start) == [100.0, 103.0, 106.0, 109.0]
  wake.follow(none, each(0.0, 135.0))
  expect wake.waves.is_empty()
}
