// Short ways to say what every drawing says to the canvas.
import browser
import math { tau }
import ../plane { Point }
import ./dye { Dye, midnight }

pub type Pen = CanvasRenderingContext2D

// A canvas that isn't on the page, for what's painted once and stamped often.
pub fn offscreen(width: Int, height: Int) -> Pen {
  canvas = document.create_element("canvas")
  canvas.width = width
  canvas.height = height
  pen = canvas.get_context("2d") else panic("a new canvas has a 2D context")
  watch_for_wipe(pen)
  pen
}

// A browser that resets its graphics wipes a canvas, and forgets its pen's settings. So a setting
// that no drawing uses can tell whether that has happened.
const telltale_miter = 7.0

pub fn watch_for_wipe(pen: Pen) { pen.miter_limit = telltale_miter }

pub fn was_wiped(pen: Pen) -> Bool { pen.miter_limit != telltale_miter }

pub fn fill(pen: Pen, dye: Dye, opacity: F64 = 1.0) {
  pen.fill_style = dye.css(opacity: opacity)
  pen.fill()
}

pub fn stroke(pen: Pen, dye: Dye, width: F64, opacity: F64 = 1.0) {
  pen.stroke_style = dye.css(opacity: opacity)
  pen.line_width = width
  pen.line_cap = :round
  pen.line_join = :round
  pen.stroke()
}

// Strokes the path as a row of round dots.
pub fn stipple(pen: Pen, dye: Dye, size: F64, spacing: F64, opacity: F64 = 1.0) {
  pen.save()
  pen.set_line_dash([0.0, spacing])
  stroke(pen, dye, size, opacity: opacity)
  pen.restore()
}

pub fn circle(pen: Pen, center: Point, radius: F64) {
  pen.begin_path()
  pen.arc(center.x, center.y, radius, 0, tau)
}

pub fn polygon(pen: Pen, corners: [Point]) {
  pen.begin_path()
  for corner in corners { pen.line_to(corner.x, corner.y) }
  pen.close_path()
}

// Draws with the origin moved to `place`, and the axes turned clockwise.
pub fn placed(pen: Pen, place: Point, turns: F64, draw: fn()) {
  pen.save()
  pen.translate(place.x, place.y)
  pen.rotate(turns * tau)
  draw()
  pen.restore()
}

const line_spacing = 1.15

pub fn label_height(line_count: Int, size: F64) -> F64 {
  size * (1.5 + line_spacing * F64(line_count - 1))
}

// This leaves the pen with the label's font.
pub fn label_width(pen: Pen, text: Str, size: F64) -> F64 {
  pen.font = "700 {size}px system-ui, sans-serif"
  var width = 0.0
  for line in text.lines() { width = max(width, pen.measure_text(line).width + size) }
  width
}

// Writes on a rounded patch. `size` is that of the letters, and `center` is that of the first line.
pub fn label(pen: Pen, text: Str, center: Point, size: F64, ink: Dye, paper: Dye) {
  lines = text.lines()
  width = label_width(pen, text, size)
  height = label_height(lines.size, size)
  pen.begin_path()
  pen.round_rect(center.x - width / 2.0, center.y - size * 0.75, width, height, size * 0.75)
  stroke(pen, midnight, 5.0)
  fill(pen, paper)
  pen.fill_style = ink.css()
  pen.text_align = :center
  for i, line in lines {
    pen.fill_text(line, center.x, center.y + size * (0.35 + line_spacing * F64(i)))
  }
}
