// Draws the ripple as a fold in the cloth, and the rings that spread from it.
import browser
import math { tau }
import ../plane { Point, origin }
import ../ripple { reach }
import ../tongue { picture_height, picture_width }
import ./drawing { Pen, circle, stipple, stroke }
import ./dye { cream, midnight, sky }

const wake_ticks = 26.0
const ticks_between_waves = 3.0

data Wave { center: Point, start: F64 }

pub type Wake { waves: List<Wave> = [] }

pub fn Wake.new() -> Wake { Wake {} }

// `time` is in ticks, and goes back to 0 with each round.
pub fn Wake.follow(edit self, ripple: Point?, time: F64) {
  @waves.retain(wave => 0.0 <= time - wave.start < wake_ticks)
  center = ripple else return
  if @waves.all(wave => time - wave.start >= ticks_between_waves) {
    @waves.push(Wave { center, start: time })
  }
}

pub fn Wake.draw(self, pen: Pen, time: F64) {
  for wave in @waves {
    age = (time - wave.start) / wake_ticks
    crease(pen, wave.center, reach + 46.0 * age, 0.5 * (1.0 - age))
  }
}

// A circular ridge, lit from above.
fn crease(pen: Pen, center: Point, radius: F64, opacity: F64) {
  circle(pen, center, radius + 3.0)
  stroke(pen, midnight, 5.0, opacity: opacity)
  circle(pen, center, radius)
  stroke(pen, sky, 2.0, opacity: opacity * 0.7)
}

// Rings of the print are drawn again, by turns magnified and shrunk, so that the cloth puckers.
pub fn pucker(pen: Pen, cloth: HTMLCanvasElement, center: Point, time: F64) {
  for fold in 0..4 {
    radius = reach + 14.0 - F64(fold) * 16.0
    zoom = 1.15 + 0.2 * (time * 0.25 + F64(fold) * 2.4).sin()
    corner = center * (1.0 - zoom)
    pen.save()
    circle(pen, center, radius)
    pen.clip()
    pen.draw_image(cloth, corner.x, corner.y, picture_width * zoom, picture_height * zoom)
    pen.restore()
    crease(pen, center, radius, 0.6)
  }
}

// Shows just which sparks the ripple has hold of.
pub fn outline(pen: Pen, center: Point, opacity: F64) {
  circle(pen, center, reach)
  stipple(pen, cream, 4.5, tau * reach / 30.0, opacity: opacity)
}

test "a wake dies away, and doesn't last into the next round" {
  var wake = Wake()
  for tick in 100..110 { wake.follow(origin, F64(tick)) }
  expect wake.waves.map(wave => wave.start) == [100.0, 103.0, 106.0, 109.0]
  wake.follow(none, each(0.0, 135.0))
  expect wake.waves.is_empty()
}
