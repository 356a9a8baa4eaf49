// Draws the water and the yogurt.
import browser
import vectors { vec2 }
import ../plane { Circle, Point, direction, origin }
import ../round { Dollop, Round, dollop_radius, soaking_ticks }
import ../tongue
import ./drawing { Pen, circle, fill, label, label_height, label_width, placed, polygon, stroke }
import ./dye { cream, midnight, sky, water }

const splash_ticks = 40.0

// Scalloped waves that wash up from the tip. `ticks` is the time since the gulp.
pub fn splash(pen: Pen, ticks: F64) {
  age = ticks / splash_ticks
  if age >= 1.0 { return }

  source = vec2(F64(tongue.middle), tongue.picture_height)
  for wave in 0..4 {
    radius = max(1400.0 * age - 110.0 * F64(wave), 0.0)
    scallops(pen, source, radius, 40, 0.035)
    fill(pen, water, opacity: 0.3 * (1.0 - age))
    stroke(pen, cream, 5.0, opacity: 1.0 - age)
  }
}

fn scallops(pen: Pen, center: Point, radius: F64, count: Int, depth: F64) {
  corners = List.filled_by(count * 6, i => {
    dent = 1.0 - direction(F64(i % 6) / 12.0).y
    center + direction(F64(i) / F64(count * 6)) * (radius * (1.0 - depth * dent))
  })

  polygon(pen, corners)
}

pub fn yogurt(pen: Pen, dollop: Dollop) {
  opacity = min(2.5 * F64(dollop.ticks_left) / F64(soaking_ticks), 1.0)
  placed(pen, dollop.circle.center, 0.0, () => {
    scallops(pen, origin, dollop.circle.radius, 9, 0.12)
    fill(pen, cream, opacity: opacity)
    pen.begin_path()
    for i in 0..60 {
      point = direction(F64(i) / 26.0) * (F64(i) * 0.65)
      pen.line_to(point.x, point.y)
    }

    stroke(pen, sky, 5.0, opacity: opacity)
  })
}

// The plus is for the sparks that will fly into the dollop while it soaks.
fn price_tag(round: Round, center: Point) -> Text {
  "costs {round.flock.count_in(Circle { center, radius: dollop_radius })}+"
}

// Shows where a spoonful would land, and how many sparks it would cost.
pub fn spoon(pen: Pen, round: Round, center: Point, letter_size: F64) {
  placed(pen, center, 0.1, () => {
    circle(pen, origin, dollop_radius)
    fill(pen, cream, opacity: 0.4)
    stroke(pen, cream, 5.0)
    polygon(pen, [vec2(dollop_radius + 5.0, 0.0), vec2(150.0, -5.0), vec2(150.0, 5.0)])
    stroke(pen, cream, 12.0)
  })

  price = price_tag(round, center)
  width = label_width(pen, price, letter_size)
  place = price_place(center, width, letter_size, clear_top(pen.canvas))
  label(pen, price, place, letter_size, midnight, cream)
}

// How far down the picture nothing can be hidden by a sign, or by scrolling the page.
fn clear_top(canvas: HTMLCanvasElement) -> F64 {
  box = canvas.get_bounding_client_rect()
  max(F64(tongue.root), -box.top * tongue.picture_width / max(box.width, 1.0))
}

// Room for a label's outline.
const margin = 5.0

// The price stands above the spoon, where a finger doesn't cover it. If that would take any of it
// above `top`, it stands on the side that has more room.
fn price_place(center: Point, width: F64, letter_size: F64, top: F64) -> Point {
  away = dollop_radius + letter_size
  highest = top + margin + label_height(1, letter_size) / 2.0
  if center.y - away < highest {
    aside = away + width / 2.0
    return vec2(center.x + if center.x < F64(tongue.middle) { aside } else { -aside }, highest)
  }

  leftmost = margin + width / 2.0
  vec2(center.x.clamp(leftmost, tongue.picture_width - leftmost), center.y - away)
}
