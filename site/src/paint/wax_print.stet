// The indigo cloth: a stamped motif, and the crackle where dye crept through the wax.
import browser
import math { pi }
import random { Rng }
import vectors { vec2 }
import ../pepper { Pepper }
import ../plane { Point, direction, origin }
import ../tongue
import ./dye { indigo, midnight, sky, woad }
import ./drawing { Pen, circle, fill, placed, polygon, stipple, stroke }

const repeat_width = 96.0

// Covers the whole picture, so clip to a shape first.
pub fn draw(pen: Pen, pepper: Pepper) {
  var rng = random.new(Int(pepper))
  for row in 2..22 {
    for column in -4..=4 {
      x = F64(tongue.middle) + (F64(column) + F64(row % 2) / 2.0) * repeat_width
      y = F64(row) * repeat_width / 2.0

      // A block that's stamped by hand never lands quite straight.
      placed(pen, vec2(x, y), rng.normal() * 0.005, () => stamp(pen, pepper))
    }
  }

  for _ in 0..70 { crack(pen, tongue.anywhere(edit rng), 22, edit rng) }
  for _ in 0..260 { crack(pen, tongue.anywhere(edit rng), 6, edit rng) }
}

fn crack(pen: Pen, from: Point, length: Int, edit rng: Rng) {
  heading = rng.float()
  var point = from
  pen.begin_path()
  for _ in 0..length {
    pen.line_to(point.x, point.y)
    point += direction(heading + rng.normal() * 0.09) * (4.0 + 12.0 * rng.float())
  }

  stroke(pen, sky, 0.6 + rng.float(), opacity: 0.14 + 0.3 * rng.float())
}

fn stamp(pen: Pen, pepper: Pepper) {
  match pepper {
    :jalapeno => scale(pen)
    :cayenne => diamond(pen)
    :piri_piri => leaf(pen)
    :scotch_bonnet => well(pen)
    :fatalii => star(pen)
    :ghost => eye(pen)
  }
}

fn scale(pen: Pen) {
  for radius in [48, 34, 20, 6] {
    pen.begin_path()
    pen.arc(0, 0, radius, pi, 0)
    if radius == 34 { stipple(pen, woad, 5.0, 10.6) } else { stroke(pen, woad, 4.0, opacity: 0.7) }
  }
}

fn diamond(pen: Pen) {
  for size in [40.0, 26.0, 11.0] {
    polygon(pen, List.filled_by(4, i => direction(F64(i) / 4.0) * size))
    stroke(pen, woad, 3.5, opacity: 0.75)
  }

  fill(pen, midnight)
}

fn almond(pen: Pen) {
  pen.begin_path()
  pen.move_to(-42, 0)
  pen.quadratic_curve_to(0, -46, 42, 0)
  pen.quadratic_curve_to(0, 46, -42, 0)
}

fn leaf(pen: Pen) {
  pen.rotate(pi / 2.0)
  almond(pen)
  fill(pen, woad, opacity: 0.65)
  pen.begin_path()
  for x in [-12, 2, 16, 30] {
    pen.move_to(x - 20, -22)
    pen.line_to(x, 0)
    pen.line_to(x - 20, 22)
  }

  stroke(pen, indigo, 4.0)
}

fn well(pen: Pen) {
  circle(pen, origin, 28.0)
  stipple(pen, woad, 6.0, 11.0)
  circle(pen, origin, 17.0)
  stroke(pen, woad, 4.0, opacity: 0.8)
  circle(pen, origin, 8.0)
  fill(pen, midnight)
}

fn star(pen: Pen) {
  polygon(
    pen,
    List.filled_by(16, i => direction(F64(i) / 16.0) * (if i % 2 == 0 { 33.0 } else { 16.0 })),
  )
  fill(pen, woad, opacity: 0.7)
  circle(pen, origin, 8.0)
  fill(pen, midnight)
}

fn eye(pen: Pen) {
  almond(pen)
  stroke(pen, woad, 4.0, opacity: 0.75)
  circle(pen, origin, 11.0)
  fill(pen, midnight)
  stroke(pen, woad, 5.0, opacity: 0.75)
}
