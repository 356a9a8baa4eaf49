// All the sparks on the tongue. Only this file can add or remove one.
import random { Rng }
import ./density { Density }
import ./plane { Circle, Point, direction, origin }
import ./ripple { Ripple }
import ./spark { Spark }
import ./tongue

// Most of a spill lands within this distance, and the rest stray much farther.
const spill_radius = 150.0
const stray_share = 0.1

// How hard a hollow pulls on a spark that's at its rim.
const hollow_pull = 0.9

pub type Flock { pub readonly sparks: List<Spark> = [] }

pub fn Flock.new() -> Flock { Flock {} }

pub fn Flock.spill(count: Size, from: Point, edit rng: Rng) -> Flock {
  claim result.sparks.size == count

  var flock = Flock()
  for _ in 0..count {
    range = if rng.chance(stray_share) { 3.0 * spill_radius } else { spill_radius }
    throw = direction(rng.float())
    landing = tongue.nearest(from + throw * (range * rng.float().sqrt()), margin: 10.0)
    flock.sparks.push(Spark { ..Spark(from, edit rng), landing })
  }

  flock
}

pub fn Flock.count_in(self, circle: Circle) -> Int {
  @sparks.count(spark => circle.has(spark.position))
}

// Lets one tick pass. `hollows` are dips in the cloth, which keep a herd from drifting out.
pub fn Flock.tick(edit self, fidget: F64, hollows: [Circle], ripple: Ripple?) {
  claim @sparks.size == old @sparks.size
  claim every i, spark in @sparks { identical(spark.home, (old @sparks)[i].home) }

  var crush = Density()
  for spark in @sparks { crush.add(spark.position) }
  company = crush.blurred()

  for edit spark in @sparks {
    urge = spark.herd_urge(crush, company) + downhill(spark.position, hollows)
    spark.steer(urge, fidget)
    if ripple is some(fold) { fold.push(edit spark) }
    spark.move()
  }
}

fn downhill(point: Point, hollows: [Circle]) -> Point {
  hollow = hollows.first_where(circle => circle.has(point)) else return origin
  (hollow.center - point) * (hollow_pull / hollow.radius)
}

// Throws every spark into the air, to come down anywhere on the tongue.
pub fn Flock.scatter(edit self, edit rng: Rng) {
  claim @sparks.size == old @sparks.size

  for edit spark in @sparks { spark.landing = tongue.anywhere(edit rng) }
}

pub fn Flock.mark_homes(edit self) {
  @sparks = @sparks.map(spark => Spark { ..spark, home: spark.position })
}

// Sets every spark down at its home, even one that's in the air.
pub fn Flock.go_home(edit self) {
  @sparks = @sparks.map(spark => {
    Spark { ..spark, position: spark.home, velocity: origin, landing: none }
  })
}

// Removes every spark that's in any of the circles, and no other. Returns how many that was.
pub fn Flock.quench(edit self, circles: [Circle]) -> Int {
  claim identical(
    @sparks,
    (old @sparks).filter(spark => not circles.any(circle => circle.has(spark.position))),
  )
  claim result == old @sparks.size - @sparks.size

  count = @sparks.size
  @sparks.retain(spark => not circles.any(circle => circle.has(spark.position)))
  count - @sparks.size
}
