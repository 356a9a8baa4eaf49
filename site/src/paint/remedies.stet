// Draws the water and the yogurt.
import browser
import vectors { vec2 }
import ../plane { Circle, Point, direction, origin }
import ../round { Dollop, Round, dollop_radius, soaking_ticks }
import ../tongue
import ./drawing { Pen, circle, fill, label, placed, polygon, stroke }
import ./dye { cream, midnight, sky, water }

const splash_ticks = 40.0

// Scalloped waves that wash up from the tip. `ticks` is the time since the gulp.
pub fn splash(pen: Pen, ticks: F64) {
  age = ticks / splash_ticks
  if age >= 1.0 { return }

  source = vec2(F64(tongue.middle), tongue.picture_height)
  for wave in 0..4 {
    radius = max(1400.0 * age - 110.0 * F64(wave), 0.0)
    scallops(pen, source, radius, 40, 0.035)
    fill(pen, water, opacity: 0.3 * (1.0 - age))
    stroke(pen, cream, 5.0, opacity: 1.0 - age)
  }
}

fn scallops(pen: Pen, center: Point, radius: F64, count: Int, depth: F64) {
  corners = List.filled_by(count * 6, i => {
    dent = 1.0 - direction(F64(i % 6) / 12.0).y
    center + direction(F64(i) / F64(count * 6)) * (radius * (1.0 - depth * dent))
  })

  polygon(pen, corners)
}

pub fn yogurt(pen: Pen, dollop: Dollop) {
  opacity = min(2.5 * F64(dollop.ticks_left) / F64(soaking_ticks), 1.0)
  placed(pen, dollop.circle.center, 0.0, () => {
    scallops(pen, origin, dollop.circle.radius, 9, 0.12)
    fill(pen, cream, opacity: opacity)
    pen.begin_path()
    for i in 0..60 {
      point = direction(F64(i) / 26.0) * (F64(i) * 0.65)
      pen.line_to(point.x, point.y)
    }

    stroke(pen, sky, 5.0, opacity: opacity)
  })
}

// The plus is for the sparks that will fly into the dollop while it soaks.
fn price_tag(round: Round, center: Point) -> Text {
  "costs {round.flock.count_in(Circle { center, radius: dollop_radius })}+"
}

// Shows where a spoonful would land, and how many sparks it would cost.
pub fn spoon(pen: Pen, round: Round, center: Point, letter_size: F64) {
  placed(pen, center, 0.1, () => {
    circle(pen, origin, dollop_radius)
    fill(pen, cream, opacity: 0.4)
    stroke(pen, cream, 5.0)
    polygon(pen, [vec2(dollop_radius + 5.0, 0.0), vec2(150.0, -5.0), vec2(150.0, 5.0)])
    stroke(pen, cream, 12.0)
  })

  label(
    pen,
    price_tag(round, center),
    center - vec2(0.0, dollop_radius + letter_size),
    letter_size,
    midnight,
    cream,
  )
}
