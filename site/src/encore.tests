import ./pepper { Pepper }

const trio = Pepper.jalapeno.seats()
const nobody = [false, false, false]
const everyone = [true, true, true]

// An encore on the first tongue, with a clock of its own.
data Floor { encore: Encore, clock: Int, lacks_sparks: Bool = false }

fn Floor.new(clock: Int = 0, seed: Int = 0) -> Floor {
  var encore = Encore(seed)
  encore.go_on(trio, everyone, clock % 24 == 0, false)
  Floor { encore, clock }
}

fn Floor.ring(edit self, ringing: [Bool], ticks: Int) {
  for _ in 0..ticks {
    @clock += 1
    @encore.listen(ringing, @clock)
    @encore.go_on(trio, ringing, @clock % 24 == 0, @lacks_sparks)
  }
}

fn Floor.meet(edit self, ticks: Int) { @ring(copy @encore.called, ticks) }

test "the first call comes on the first beat that it can" {
  (clock, wait) = each((48, 0), (49, 23), (71, 1))
  var floor = Floor(clock: clock)
  while floor.encore.stage != :calling { floor.ring(everyone, 1) }
  expect floor.clock == clock + wait and floor.encore.beats_left() == 60
}

test "a bar that starts 56 beats after the first call answers it, and any later one doesn't" {
  (start, score, misses) = each((56 * 24, 1, 0), (56 * 24 + 1, 0, 1), (57 * 24, 0, 1))
  var floor = Floor()
  floor.ring(nobody, start)
  floor.meet(96)
  expect (floor.encore.score, floor.encore.misses) == (score, misses)
}

test "a bar that ends between beats scores at once, and the next call waits for the beat" {
  var floor = Floor()
  floor.ring(nobody, 5)
  floor.meet(96)
  expect floor.encore.score == 1 and floor.encore.stage == :between_calls
  floor.meet(19)
  expect floor.encore.score == 1 and floor.encore.stage == :calling
  expect floor.encore.number() == 2 and floor.encore.beats_left() == 57
}

test "silence misses at 60, 117 and 171 beats, and nothing scores after that" {
  var floor = Floor(), misses = List<Int>()
  while not floor.encore.is_over() {
    floor.ring(nobody, 1)
    if floor.encore.misses > misses.size { misses.push(floor.clock) }
  }

  expect misses == [60 * 24, 117 * 24, 171 * 24]
  floor.meet(200)
  floor.ring(everyone, 200)
  expect floor.encore.score == 0 and floor.encore.stage == :over(:three_misses)
}

test "when sparks run short, a bar under way may finish, but can't start over" {
  (is_broken, score) = each((false, 1), (true, 0))
  var floor = Floor()
  floor.meet(48)
  floor.lacks_sparks = true
  floor.meet(24)
  expect not floor.encore.is_over()
  if is_broken { floor.ring(nobody, 1) }
  floor.meet(if is_broken { 96 } else { 24 })
  expect floor.encore.score == score and floor.encore.stage == :over(:too_much_yogurt)
}

// The rules for scoring, worked out the slow way from all that has been heard since the call.
data Model { since_call: List<Bool>? = [], score: Int = 0, misses: Int = 0 }

fn Model.hear(edit self, is_exact: Bool, clock: Int) {
  if edit @since_call is some(ticks) {
    ticks.push(is_exact)
    if ticks.size >= 96 and not ticks[ticks.size - 96..].has(false) {
      @score += 1
      @since_call = none
    } else if ticks.size == 24 * max(60 - 3 * (@score + @misses), 8) {
      @misses += 1
      @since_call = none
    }
  }

  if @since_call is none and @misses < 3 and clock % 24 == 0 { @since_call = [] }
}

type Spell = meet(ticks: u8) | ring(who: [Bool; 3], ticks: u8) | idle

test "the score, the misses and the calls' times agree with a plain model" (spells: List<Spell>) {
  var floor = Floor(), model = Model {}

  // The spells are repeated, so that the late calls get their turn.
  for spell in spells + spells + spells + spells {
    (ringing, ticks) = match spell {
      :meet(ticks) => (floor.encore.called, 2 * Int(ticks))
      :ring(who, ticks) => (who.map(rings => rings), Int(ticks))
      :idle => (nobody.map(rings => rings), 500)
    }

    for _ in 0..ticks {
      model.hear(ringing == floor.encore.called, floor.clock + 1)
      floor.ring(ringing, 1)
      expect (floor.encore.score, floor.encore.misses) == (model.score, model.misses)
      expect (floor.encore.stage == :calling) == (model.since_call is not none)
    }
  }
}

pub fn open_call(take called: List<Bool>) -> Encore {
  Encore { stage: :calling, called, rng: random.new(0) }
}
