import vectors { vec2 }
import ./plane { distance }

const middle: Point = vec2(430.0, 520.0)

fn settle(edit flock: Flock, ticks: Int) {
  for _ in 0..ticks { flock.tick(1.0, [], none) }
}

fn settled_flock(from: Point = middle) -> Flock {
  var rng = random.new(1)
  var flock = Flock.spill(1000, from, edit rng)
  settle(edit flock, 100)
  flock
}

test "a flock that's left alone neither wanders off nor collapses" {
  var flock = settled_flock()
  settle(edit flock, 1000)
  expect flock.count_in(Circle { center: middle, radius: 170.0 }) > 850
  expect flock.count_in(Circle { center: middle, radius: 60.0 }) < 250
}

test "a spill in a corner stays on the tongue" {
  flock = settled_flock(from: vec2(90.0, 190.0))
  expect flock.sparks.all(spark => distance(spark.position, tongue.nearest(spark.position)) < 1e-9)
}
