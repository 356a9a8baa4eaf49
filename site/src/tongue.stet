// The shape of the tongue: straight sides from the teeth down, and then a round tip.
import random { Rng }
import vectors { vec2 }
import ./plane { Point, at_most, distance }

// The whole picture, with the lips.
pub const picture_width = 860.0
pub const picture_height = 1000.0

pub const middle = 430
pub const half_width = 340
pub const root = 190

// The tip is a half circle whose center is at this height.
pub const curve_start = 625
pub const tip = curve_start + half_width

// The hem lies outside the edge, where no spark goes.
pub const hem_width = 18

// Whether a whole circle lies on the tongue. This uses whole numbers, so that it can be proved.
pub fn holds(x: Int, y: Int, radius: Int) -> Bool {
  (across, down, room) = (x - middle, max(y - curve_start, 0), half_width - radius)
  y - radius >= root and room >= 0 and across * across + down * down <= room * room
}

// The nearest point that's at least `margin` inside the edge.
pub fn nearest(point: Point, margin: F64 = 0.0) -> Point {
  y = max(point.y, F64(root) + margin)
  spine = vec2(F64(middle), min(y, F64(curve_start)))
  spine + at_most(vec2(point.x, y) - spine, F64(half_width) - margin)
}

// Whether a point is on the tongue or its hem.
pub fn has(point: Point) -> Bool { distance(point, nearest(point)) <= F64(hem_width) }

pub fn anywhere(edit rng: Rng) -> Point {
  loop {
    x = rng.between(middle - half_width, middle + half_width)
    y = rng.between(root, tip)
    if holds(x, y, 0) { return vec2(F64(x), F64(y)) }
  }
}

expect holds(140, 240, 50) and holds(430, 915, 50)
expect not holds(139, 240, 50) and not holds(140, 239, 50) and not holds(200, 880, 50)
expect nearest(vec2(300.0, 700.0)) == vec2(300.0, 700.0)
expect nearest(vec2(-250.0, 0.0)) == vec2(90.0, 190.0)
expect nearest(vec2(430.0, 1225.0), margin: 40.0) == vec2(430.0, 925.0)
