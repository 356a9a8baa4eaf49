// A computer player. It only drags the ripple, with one hand and at a person's pace, so when it
// wins it has shown that the tongue can be won.
import ./errand { Errand, Reserve }
import ./plane { Circle, Point, at_most, distance }
import ./round { Round }

const reaching_speed = 30.0
const dragging_speed = 8.0
const pause_ticks = 8

// It fetches this many more sparks than it needs, since some drop off on the way.
const fetching_margin = 30

// A parked herd needs a few extra too, since there will be no time to top it up.
const parking_margin = 12

type Step = thinking | reaching(Errand) | dragging(Point) | pausing(ticks_left: Int)

// What it's working toward, and how.
data Aim {
  // The seats to set off. It keeps the others silent.
  called: List<Bool>,
  // Whether it takes sparks from herds that are too big or not called, as well as loose ones.
  borrows: Bool = false,
  // Whether the sparks that have drifted from a parked herd into its ring still count toward it.
  counts_drift: Bool = false,
}

pub type Bandleader {
  pub readonly hand: Point,
  waiting_places: List<Circle>,
  step: Step = :pausing(3 * pause_ticks),
  // Once every herd is waiting in its place, it sweeps the parked ones in.
  is_finale: Bool = false,
  aim: Aim,
}

pub fn Bandleader.new(round: Round) -> Bandleader {
  Bandleader {
    hand: round.pepper.bite_point(),
    waiting_places: errand.waiting_places(round),
    aim: full_chorus(round),
  }
}

// Moves its hand for one tick, and returns where it's pressing, if anywhere.
pub fn Bandleader.play(edit self, round: Round) -> Point? {
  match @step {
    :thinking => if @plan(round) is some(next) { @step = :reaching(next) }
    :reaching(next) => if @approach(next.from, reaching_speed) { @step = :dragging(next.to) }
    :dragging(goal) => if @approach(goal, dragging_speed) { @step = :pausing(pause_ticks) }
    :pausing(left) => @step = if left > 0 { :pausing(left - 1) } else { :thinking }
  }

  if @step is :dragging(_) | :pausing(_) { @hand } else { none }
}

// Returns true once the hand is there.
fn Bandleader.approach(edit self, goal: Point, speed: F64) -> Bool {
  @hand += at_most(goal - @hand, speed)
  distance(@hand, goal) < 1.0
}

fn full_chorus(round: Round) -> Aim { Aim { called: List.filled(round.seats.size, true) } }

// Only this asks whether there's an encore. It has no aim between calls.
fn aim_in(round: Round) -> Aim? {
  encore = round.encore else return full_chorus(round)
  if encore.stage != :calling { return none }

  // Call after call uses up the loose sparks, and gives a parked herd time to drift.
  Aim { called: encore.called, borrows: true, counts_drift: true }
}

fn Bandleader.plan(edit self, round: Round) -> Errand? {
  aim = try aim_in(round)
  if aim != @aim {
    @aim = aim
    @is_finale = false
  }

  // Water undoes the parking, so it calls off the finale.
  if round.flock.sparks.any(spark => spark.landing is not none) {
    @is_finale = false
    return none
  }

  if @called_seats().any(i => round.band.alarms[i].phase == :numb) {
    @is_finale = false
  } else if @neediest(round) is none {
    @is_finale = true
  }

  if @drag_out(round) is some(next) { return next }

  index = try @neediest(round)
  wanted = @shortfall(round, index) + fetching_margin
  reserves = @reserves(round)
  errand.fetch(round, reserves[index].place, wanted, reserves)
}

fn Bandleader.reserves(self, round: Round) -> List<Reserve> {
  goals = @goals(round)
  List.filled_by(goals.size, i => {
    kept = if @aim.called[i] { round.seats[i].need + parking_margin } else { 0 }
    surplus = if @aim.borrows { max(round.flock.count_in(goals[i]) - kept, 0) } else { 0 }
    Reserve { place: goals[i], surplus }
  })
}

fn Bandleader.called_seats(self) -> List<Int> {
  List.filled_by(@aim.called.size, i => i).filter(i => @aim.called[i])
}

fn Bandleader.goals(self, round: Round) -> List<Circle> {
  if @is_finale { round.seats.map(seat => seat.ring()) } else { @waiting_places }
}

// Drags the herd out of the first crowded ring that should be empty.
fn Bandleader.drag_out(self, round: Round) -> Errand? {
  index = try @seats_to_empty(round).first_where(i => {
    round.flock.count_in(round.seats[i].ring()) >= round.seats[i].need
  })

  seat = round.seats[index]
  to = if seat.is_touchy() { @waiting_places[index].center } else { round.pepper.bite_point() }
  Errand { from: seat.ring().center, to }
}

// The rings that aren't called come first. Then, until the finale, come the touchy and numb ones.
fn Bandleader.seats_to_empty(self, round: Round) -> List<Int> {
  uncalled = List.filled_by(@aim.called.size, i => i).filter(i => not @aim.called[i])
  if @is_finale { return uncalled }

  uncalled + @called_seats().filter(i => round.seats[i].is_touchy() or needs_rest(round, i))
}

// Whether a seat's herd has to keep out of its waiting place, because that's a numb ring.
fn needs_rest(round: Round, index: Int) -> Bool {
  round.band.alarms[index].phase == :numb and not round.seats[index].is_touchy()
}

// The touchiest herds are the first to be parked, since that starts no clock, and the last to go
// in.
fn Bandleader.neediest(self, round: Round) -> Int? {
  short = @called_seats().filter(i => @shortfall(round, i) > 0)
  short.max_by(i => (round.seats[i].is_touchy() and not @is_finale, round.seats[i].stamina))
}

fn Bandleader.shortfall(self, round: Round, index: Int) -> Int {
  if needs_rest(round, index) { return 0 }

  seat = round.seats[index]
  missing = seat.need - round.flock.count_in(@goals(round)[index])
  if @is_finale or not seat.is_touchy() { return missing }

  drifted = if @aim.counts_drift { round.flock.count_in(seat.ring()) } else { 0 }
  missing + parking_margin - drifted
}
