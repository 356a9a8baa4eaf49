// The fold of cloth that a hand drags along. Sparks surf a steady one, and are parted by a fast
// one.
import ./plane { Point, at_most, origin }
import ./spark { Spark }

pub const reach = 56.0

// Sparks can't keep up with a ripple that's faster than this.
const surfing_speed = 22.0

pub data Ripple { center: Point, velocity: Point = origin }

// A pointer moves in jumps, so the ripple eases after it.
pub fn Ripple.follow(edit self, hand: Point) {
  @velocity = at_most((hand - @center) * 0.45, reach)
  @center += @velocity
}

pub fn Ripple.push(self, edit spark: Spark) {
  offset = spark.position - (@center - @velocity)
  depth = 1.0 - offset.length_squared() / (reach * reach)
  if depth <= 0.0 { return }

  speed = @velocity.length()
  wake = offset.normalize_or_zero() * (max(speed - surfing_speed, 0.0) * 0.4)
  carried = @velocity * min(surfing_speed / max(speed, 1.0), 1.0).powi(2)

  // The grip is weak at the rim, and a ripple that's held still has none.
  grip = min(depth * 3.0, 1.0) * min(speed / 2.0, 1.0)
  spark.velocity = spark.velocity.mix(carried + wake, grip)
}
