// A computer player. It only drags the ripple, with one hand and at a person's pace, so when it
// wins it has shown that the tongue can be won.
import ./errand { Errand }
import ./plane { Circle, Point, at_most, distance }
import ./round { Round }

const reaching_speed = 30.0
const dragging_speed = 8.0
const pause_ticks = 8

// It fetches this many more sparks than it needs, since some drop off on the way.
const spare_sparks = 30

// A parked herd needs a few extra too, since there will be no time to top it up.
const parking_margin = 12

type Step = thinking | reaching(Errand) | dragging(Point) | pausing(ticks_left: Int)

pub type Bandleader {
  pub readonly hand: Point,
  waiting_places: List<Circle>,
  step: Step = :pausing(3 * pause_ticks),
  // Once every herd is waiting in its place, it sweeps the parked ones in.
  is_finale: Bool = false,
  // The seats that it's working to set off. It keeps the others silent.
  called: List<Bool>,
}

pub fn Bandleader.new(round: Round) -> Bandleader {
  Bandleader {
    hand: round.pepper.bite_point(),
    waiting_places: errand.waiting_places(round),
    called: List.filled(round.seats.size, true),
  }
}

// Moves its hand for one tick, and returns where it's pressing, if anywhere.
pub fn Bandleader.play(edit self, round: Round) -> Point? {
  match @step {
    :thinking => if @plan(round) is some(next) { @step = :reaching(next) }
    :reaching(next) => if @approach(next.from, reaching_speed) { @step = :dragging(next.to) }
    :dragging(goal) => if @approach(goal, dragging_speed) { @step = :pausing(pause_ticks) }
    :pausing(left) => @step = if left > 0 { :pausing(left - 1) } else { :thinking }
  }

  if @step is :dragging(_) | :pausing(_) { @hand } else { none }
}

// Returns true once the hand is there.
fn Bandleader.approach(edit self, goal: Point, speed: F64) -> Bool {
  @hand += at_most(goal - @hand, speed)
  distance(@hand, goal) < 1.0
}

fn Bandleader.plan(edit self, round: Round) -> Errand? {
  if round.encore is some(encore) {
    if encore.stage != :calling { return none }
    if encore.called != @called {
      @called = encore.called
      @is_finale = false
    }
  }

  // Water undoes the parking, so it calls off the finale.
  if round.flock.sparks.any(spark => spark.landing is not none) {
    @is_finale = false
    return none
  }

  if @called_seats().any(i => round.band.alarms[i].phase == :numb) {
    @is_finale = false
  } else if @neediest(round) is none {
    @is_finale = true
  }

  if @hush(round) is some(hush) { return hush }
  if @rescue(round) is some(rescue) { return rescue }

  index = try @neediest(round)
  goals = @goals(round)
  wanted = @shortfall(round, index) + spare_sparks
  errand.fetch(round, goals[index], wanted, goals, spares: @spares(round))
}

// An encore's calls use up the loose sparks, so it borrows from herds that are too big or not
// called.
fn Bandleader.spares(self, round: Round) -> List<Int> {
  if round.encore is none { return [] }

  goals = @goals(round)
  List.filled_by(goals.size, i => {
    kept = if @called[i] { round.seats[i].need + parking_margin } else { 0 }
    max(round.flock.count_in(goals[i]) - kept, 0)
  })
}

fn Bandleader.called_seats(self) -> List<Int> {
  List.filled_by(@called.size, i => i).filter(i => @called[i])
}

// Drags the herd out of a ring that isn't called for.
fn Bandleader.hush(self, round: Round) -> Errand? {
  for i, seat in round.seats {
    if @called[i] or round.flock.count_in(seat.ring()) < seat.need { continue }

    to = if seat.is_touchy() { @waiting_places[i].center } else { round.pepper.bite_point() }
    return Errand { from: seat.ring().center, to }
  }

  none
}

fn Bandleader.goals(self, round: Round) -> List<Circle> {
  if @is_finale { round.seats.map(seat => seat.ring()) } else { @waiting_places }
}

// Drags a herd back out of a touchy ring that it has got into too soon, or out of a numb one.
fn Bandleader.rescue(self, round: Round) -> Errand? {
  if @is_finale { return none }

  for i, seat in round.seats {
    if round.flock.count_in(seat.ring()) < seat.need { continue }

    from = seat.ring().center
    if seat.is_touchy() { return Errand { from, to: @waiting_places[i].center } }
    if needs_rest(round, i) { return Errand { from, to: round.pepper.bite_point() } }
  }

  none
}

// Whether a seat's herd has to keep out of its waiting place, because that's a numb ring.
fn needs_rest(round: Round, index: Int) -> Bool {
  round.band.alarms[index].phase == :numb and not round.seats[index].is_touchy()
}

// The touchiest herds are the first to be parked, since that starts no clock, and the last to go
// in.
fn Bandleader.neediest(self, round: Round) -> Int? {
  short = @called_seats().filter(i => @shortfall(round, i) > 0)
  short.max_by(i => (round.seats[i].is_touchy() and not @is_finale, round.seats[i].stamina))
}

fn Bandleader.shortfall(self, round: Round, index: Int) -> Int {
  if needs_rest(round, index) { return 0 }

  seat = round.seats[index]
  missing = seat.need - round.flock.count_in(@goals(round)[index])
  if @is_finale or not seat.is_touchy() { return missing }

  // A herd that has been parked for several calls has partly drifted into its ring.
  drifted = if round.encore is none { 0 } else { round.flock.count_in(seat.ring()) }
  missing + parking_margin - drifted
}
