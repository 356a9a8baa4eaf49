// The part of the picture that stays still: lips, teeth and the printed tongue.
import browser
import math { pi }
import ../pepper { Pepper }
import ../tongue { curve_start, half_width, hem_width, middle, picture_width }
import ./dye { cream, hibiscus, indigo, marigold, midnight, plum, sky }
import ./drawing { Pen, fill, stipple, stroke }
import ./wax_print

const below_teeth = 178

// The corners of the mouth are this far in from the picture's sides, and this far down.
const corner_x = 12.0
const corner_y = 128.0

pub fn draw(pen: Pen, pepper: Pepper) {
  lower_lip(pen)
  cloth(pen, pepper)
  hem(pen)
  teeth(pen)
  upper_lip(pen)
}

// A curve that hangs from one corner of the mouth to the other.
fn smile(pen: Pen, inset: F64, depth: F64) {
  pen.begin_path()
  pen.move_to(corner_x, corner_y)
  pen.bezier_curve_to(
    inset,
    depth,
    picture_width - inset,
    depth,
    picture_width - corner_x,
    corner_y,
  )
}

fn lower_lip(pen: Pen) {
  smile(pen, -30.0, 700.0)
  fill(pen, hibiscus)
  stroke(pen, midnight, 7.0)
  smile(pen, 30.0, 620.0)
  stipple(pen, cream, 7.0, 19.0)
  smile(pen, 110.0, 520.0)
  pen.quadratic_curve_to(middle, 20, corner_x, corner_y)
  fill(pen, plum)
  stroke(pen, midnight, 7.0)
}

// The edge of the tongue, or a line that's `outset` beyond it.
fn outline(pen: Pen, outset: Int, top: Int = 110) {
  radius = half_width + outset
  pen.begin_path()
  pen.move_to(middle + radius, top)
  pen.arc(middle, curve_start, radius, 0, pi)
  pen.line_to(middle - radius, top)
}

// Keeps a drawing off the teeth and the hem.
pub fn on_cloth(pen: Pen, draw_there: fn()) {
  pen.save()
  outline(pen, -5, top: below_teeth)
  pen.clip()
  draw_there()
  pen.restore()
}

fn cloth(pen: Pen, pepper: Pepper) {
  pen.save()
  outline(pen, 0)
  fill(pen, indigo)
  pen.clip()
  wax_print.draw(pen, pepper)

  // Shade along the edge and down the middle makes the cloth look plump.
  for layer in 1..=10 {
    outline(pen, 0)
    stroke(pen, midnight, F64(layer) * 13.0, opacity: 0.06)
    pen.begin_path()
    pen.ellipse(middle, 200, layer * 4, 500 + layer * 12, 0, 0, 2.0 * pi)
    fill(pen, midnight, opacity: 0.07)
  }

  throat = pen.create_linear_gradient(0, 140, 0, 270)
  throat.add_color_stop(0, midnight.css())
  throat.add_color_stop(1, midnight.css(opacity: 0.0))
  pen.fill_style = throat
  pen.fill_rect(0, 0, picture_width, 270)
  pen.restore()
}

fn hem(pen: Pen) {
  outline(pen, hem_width / 2)
  stroke(pen, midnight, F64(hem_width + 6))
  stipple(pen, cream, 7.0, 17.0)
  outline(pen, -3)
  stroke(pen, marigold, 3.0)
}

// Lights up this share of the hem, going round from one side to the other.
pub fn light_hem(pen: Pen, share: F64) {
  if share == 0.0 { return }

  length = F64(2 * (curve_start - below_teeth)) + pi * F64(half_width + hem_width / 2)
  pen.save()
  outline(pen, hem_width / 2, top: below_teeth)
  pen.set_line_dash([length * share, 2.0 * length])
  stroke(pen, cream, 11.0)
  pen.restore()
}

fn teeth(pen: Pen) {
  for side in [-1, 1] {
    for (offset, width, bottom) in [
      (322, 56, 148), (252, 70, 160), (176, 76, 163), (94, 82, 167), (0, 94, 176),
    ] {
      top = 76 + offset / 16
      pen.begin_path()
      pen.round_rect(middle + side * offset, top, side * width, bottom - top, 22)
      fill(pen, cream.mix(sky, F64(offset) / 900.0))
      stroke(pen, midnight, 6.0)
    }
  }
}

// A cupid's bow from the left corner to the right, whose peaks are at about this height.
fn bow(pen: Pen, top: F64) {
  pen.begin_path()
  pen.move_to(corner_x, corner_y)
  pen.bezier_curve_to(90, top + 40.0, 310, top - 32.0, middle, top + 22.0)
  pen.bezier_curve_to(550, top - 32.0, 770, top + 40.0, picture_width - corner_x, corner_y)
}

fn upper_lip(pen: Pen) {
  bow(pen, 8.0)
  pen.bezier_curve_to(700, 104, 540, 92, middle, 114)
  pen.bezier_curve_to(320, 92, 160, 104, corner_x, corner_y)
  fill(pen, hibiscus)
  stroke(pen, midnight, 7.0)
  pen.save()
  pen.clip()
  bow(pen, 30.0)
  stroke(pen, marigold, 4.0)
  bow(pen, 54.0)
  stipple(pen, cream, 8.0, 19.0)
  pen.restore()
}
