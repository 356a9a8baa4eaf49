// How the bandleader plans: where to park each herd, and which drag will fetch it.
import ./pepper { Seat }
import ./plane { Circle, Point, direction, distance }
import ./ripple
import ./round { Round }
import ./tongue

const parking_radius = 62.0

// The weak rim of a ripple leaves its sparks behind.
const scoop_radius = ripple.reach * 0.85

// One straight drag.
pub data Errand { from: Point, to: Point }

fn Errand.sweeps(self, point: Point) -> Bool {
  way = @to - @from
  along = ((point - @from).dot(way) / max(way.length_squared(), 1.0)).clamp(0.0, 1.0)
  distance(point, @from + way * along) < scoop_radius
}

// Where each seat's herd should wait for the finale. That's in its ring, unless it's touchy.
pub fn waiting_places(round: Round) -> List<Circle> {
  var obstacles = round.seats.map(Seat.ring)
  obstacles.push(Circle { center: round.pepper.bite_point(), radius: 130.0 })

  var places = List<Circle>()
  for seat in round.seats {
    place = if seat.is_touchy() { parking_place(seat.ring(), obstacles) } else { seat.ring() }
    places.push(place)
    obstacles.push(place)
  }

  places
}

fn parking_place(ring: Circle, obstacles: [Circle]) -> Circle {
  gap = ring.radius + parking_radius
  spots = List.filled_by(24, i => ring.center + direction(F64(i) / 24.0) * gap)
  on_tongue = spots.filter(spot => distance(spot, tongue.nearest(spot, margin: 45.0)) < 1.0)
  others = obstacles.filter(obstacle => obstacle != ring)
  roomiest = on_tongue.max_by(spot => clearance(spot, others))
  Circle { center: roomiest else panic("every ring has tongue beside it"), radius: parking_radius }
}

fn clearance(spot: Point, obstacles: [Circle]) -> F64 {
  obstacles.map(circle => distance(spot, circle.center) - circle.radius).min() else F64.infinity()
}

// A place whose sparks are spoken for, apart from a surplus that it can give up.
pub data Reserve { place: Circle, surplus: Int = 0 }

// The drag that brings nearest to `wanted` sparks to `goal`, while robbing the reserves least.
pub fn fetch(round: Round, goal: Circle, wanted: Int, reserves: [Reserve]) -> Errand? {
  taken = reserves.map(reserve => reserve.place)
  outside = round.flock.sparks.map(spark => spark.position).filter(point => not goal.has(point))
  free = outside.filter(point => not taken.any(place => place.has(point)))
  herds = List.filled_by(taken.size, i => {
    members = outside.filter(point => taken.find_where(place => place.has(point)) == i)
    Herd { members, surplus: reserves[i].surplus }
  })

  starts = free + herds.filter(herd => herd.surplus > 0).flat_map(herd => herd.members)
  var errands = List<Errand>()
  for i in 0..starts.size by 6 { errands.push(Errand { from: starts[i], to: goal.center }) }

  errands.min_by(errand => {
    var haul = free.count(point => errand.sweeps(point)), robbed = 0
    for herd in herds {
      swept = herd.members.count(point => errand.sweeps(point))
      haul += min(swept, herd.surplus)
      robbed += max(swept - herd.surplus, 0)
    }

    F64((haul - wanted).abs() + 2 * robbed) + distance(errand.from, errand.to) / 40.0
  })
}

data Herd { members: List<Point>, surplus: Int }
