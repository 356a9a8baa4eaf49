// Points and circles, in the picture's own units. The y axis points down.
import math { tau }
import vectors { Vec2, vec2 }

pub type Point = Vec2<F64>

pub const origin: Point = vec2(0.0, 0.0)

// The unit vector that's this fraction of a turn clockwise from the x axis.
pub fn direction(turns: F64) -> Point { vec2((turns * tau).cos(), (turns * tau).sin()) }

pub fn distance(a: Point, b: Point) -> F64 { (a - b).length_squared().sqrt() }

pub fn at_most(vector: Point, longest: F64) -> Point {
  length = vector.length_squared().sqrt()
  if length > longest { vector * (longest / length) } else { vector }
}

pub data Circle { center: Point, radius: F64 }

pub fn Circle.has(self, point: Point) -> Bool {
  (point - @center).length_squared() <= @radius * @radius
}

expect at_most(vec2(6.0, 8.0), 5.0) == vec2(3.0, 4.0)
expect at_most(vec2(3.0, 0.0), 5.0) == vec2(3.0, 0.0)
expect Circle { center: vec2(1.0, 1.0), radius: 5.0 }.has(vec2(4.0, 5.0))
expect not Circle { center: vec2(1.0, 1.0), radius: 5.0 }.has(vec2(5.0, 5.0))
