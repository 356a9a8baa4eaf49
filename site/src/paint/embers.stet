// Draws the sparks, by stamping a few small pictures of an ember.
import browser
import vectors { vec2 }
import ../spark { Spark }
import ./dye { Dye, chili, cream, marigold }
import ./drawing { Pen, circle, fill, offscreen, was_wiped }

const stamp_pixels = 48
const glow_size = 17.0

// From the dullest to the hottest.
pub type Embers { stamps: List<Pen> }

pub fn Embers.new() -> Embers {
  Embers {
    stamps: [stamp(chili), stamp(chili.mix(marigold, 0.6)), stamp(marigold.mix(cream, 0.6))],
  }
}

pub fn Embers.is_intact(self) -> Bool { not @stamps.any(was_wiped) }

fn stamp(core: Dye) -> Pen {
  pen = offscreen(stamp_pixels, stamp_pixels)
  radius = F64(stamp_pixels) / 2.0
  glow = pen.create_radial_gradient(radius, radius, 0, radius, radius, radius)
  glow.add_color_stop(0.3, chili.css())
  glow.add_color_stop(0.38, chili.css(opacity: 0.22))
  glow.add_color_stop(1, chili.css(opacity: 0.0))
  pen.fill_style = glow
  pen.fill_rect(0, 0, stamp_pixels, stamp_pixels)
  circle(pen, vec2(radius, radius), radius * 0.19)
  fill(pen, core)
  pen
}

pub fn Embers.draw(self, pen: Pen, sparks: [Spark], progress: F64) {
  for spark in sparks {
    // A spark flares once in each loop that it flies.
    heat = if spark.heading.x > 0.9 { 2 } else if spark.heading.x > 0.0 { 1 } else { 0 }

    // A fast one has a tail of smaller stamps.
    tail = (spark.velocity.length_squared() / 9.0).to_int_clamped(0, 2)
    for behind in reverse 0..=tail {
      size = glow_size * (1.0 - 0.25 * F64(behind))
      place = spark.position + spark.velocity * (progress - 1.0 - 0.45 * F64(behind))
      pen.draw_image(@stamps[heat].canvas, place.x - size / 2.0, place.y - size / 2.0, size, size)
    }
  }
}
