// How one spark moves. Speeds are in the picture's units for each tick.
import random { Rng }
import ./density { Density }
import ./plane { Point, at_most, direction, distance, origin }
import ./tongue

// The share of the gap between its velocity and the one that it wants that a spark closes in a
// tick.
const agility = 0.16

const cohesion = 3.2
const pressure = 6.0
const swirl = 2.6

pub data Spark {
  position: Point,
  velocity: Point = origin,
  // Left alone, a spark flies in loops. Its heading is rotated by `turn` at each tick.
  heading: Point,
  turn: Point,
  // Where it will come down, if it has been flung into the air.
  landing: Point? = none,
  // Where it lay when the chorus was won, once it has been.
  home: Point = origin,
}

pub fn Spark.new(position: Point, edit rng: Rng) -> Spark {
  turns = (0.008 + 0.022 * rng.float()) * (if rng.chance(0.5) { 1.0 } else { -1.0 })
  Spark { position, heading: direction(rng.float()), turn: direction(turns) }
}

// A spark is drawn to company, backs out of a crush, and circles the edge of its herd. That's what
// makes a parked herd whirl on the spot.
pub fn Spark.herd_urge(self, crush: Density, company: Density) -> Point {
  inward = company.slope(@position)
  outward = crush.slope(@position) * (-pressure * crush.at(@position))
  at_most(inward * cohesion + inward.perpendicular() * swirl + outward, 4.0)
}

pub fn Spark.steer(edit self, urge: Point, fidget: F64) {
  @heading = @heading.rotate(@turn)
  @velocity = @velocity.mix(urge + @heading * fidget, agility)
}

pub fn Spark.move(edit self) {
  if @landing is some(landing) {
    @velocity = (landing - @position) * 0.1
    if distance(landing, @position) < 10.0 { @landing = none }
  }

  @position = tongue.nearest(@position + @velocity)
}
