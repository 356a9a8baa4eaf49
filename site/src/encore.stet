// The game after the chorus: the dancers make calls, which the band answers or misses. It only
// listens, so it knows of the band just who is ringing, as a Bool for each seat.
import random { Rng }
import ./beat { ticks_per_bar, ticks_per_beat }
import ./call { beats_allowed, ticks_allowed }
import ./pepper { Seat }

pub const last_miss = 3

pub type Ending = three_misses | too_much_yogurt
pub type Stage = between_calls | calling | over(Ending)

// How a call turned out, and at which tick of the band's clock.
pub data Verdict { is_answer: Bool, tick: Int }

pub type Encore {
  pub readonly stage: Stage = :between_calls,
  // The latest call.
  pub readonly called: List<Bool> = [],
  // The ticks since the open call was made, and how many of the latest in a row have met it.
  pub readonly waited: Int = 0,
  pub readonly held: Int = 0,
  pub readonly score: Int = 0,
  pub readonly misses: Int = 0,
  pub readonly verdict: Verdict? = none,
  rng: Rng,
}
  claim @score >= 0 and 0 <= @misses <= 3 and (@misses < 3 or @stage != :calling)
  claim 0 <= @held < 96 and @held <= @waited < ticks_allowed(@score + @misses + 1)
  claim @stage == :calling or @waited == 0
  // Once it's over, nothing scores or changes.
  claim every pub method {
    if old @is_over() { identical(self, old self) }
  }

pub fn Encore.new(seed: Int) -> Encore { Encore { rng: random.new(seed) } }

// That of the open call, or else of the next.
pub fn Encore.number(self) -> Int { @score + @misses + 1 }

pub fn Encore.is_over(self) -> Bool { @stage is :over(_) }

pub fn Encore.ticks_left(self) -> Int { beats_allowed(@number()) * ticks_per_beat - @waited }

pub fn Encore.beats_left(self) -> Int { @ticks_left().ceil_div(ticks_per_beat) }

// Whether the open call, if there is one, is for the player in this seat.
pub fn Encore.calls_for(self, seat: Int) -> Bool? {
  if @stage == :calling { @called[seat] } else { none }
}

pub fn Encore.is_met(self, ringing: [Bool]) -> Bool { @stage == :calling and ringing == @called }

// Lets the tick that ends at `now` pass. `rang` is who rang all through it.
pub fn Encore.listen(edit self, rang: [Bool], now: Int) {
  spec before = old self
  spec is_open = before.stage == :calling
  spec is_answer = is_open and rang == before.called and before.held == 95
  spec is_miss = is_open and not is_answer and before.waited + 1 == ticks_allowed(before.number())
  claim @score == before.score + if is_answer { 1 } else { 0 }
  claim @misses == before.misses + if is_miss { 1 } else { 0 }
  claim @called == before.called
  claim if is_answer or is_miss {
    @stage == :between_calls and @verdict == Verdict { is_answer, tick: now }
  } else {
    @stage == before.stage and @verdict == before.verdict
  }

  if @stage != :calling { return }

  held = if rang == @called { @held + 1 } else { 0 }
  is_answered = held == ticks_per_bar
  if not is_answered and @ticks_left() > 1 {
    @held = held
    @waited += 1
    return
  }

  @close(:between_calls)
  if is_answered { @score += 1 } else { @misses += 1 }
  @verdict = Verdict { is_answer: is_answered, tick: now }
}

// Ends the encore, or makes the next call, if it's time to. `lacks_sparks` is whether there are too
// few to fill every ring.
pub fn Encore.go_on(
  edit self,
  seats: [Seat],
  ringing: [Bool],
  is_on_beat: Bool,
  lacks_sparks: Bool,
) {
  spec before = old self
  claim @score == before.score and @misses == before.misses and @verdict == before.verdict
  claim @is_over()
    == (before.is_over() or before.misses == 3 or (lacks_sparks and not before.is_met(ringing)))

  // An open call is left as it is. A new one comes on the first beat, with all of its time.
  claim if before.stage == :calling and not @is_over() { identical(self, before) }
  claim if before.stage == :between_calls and not @is_over() {
    (@stage == :calling) == is_on_beat and @waited == 0 and @held == 0
  }

  claim if before.stage == :between_calls and @stage == :calling {
    call.is_allowed(@called, before.score + before.misses + 1, seats, before.called)
  }

  claim if @stage is :over(ending) and not before.is_over() {
    (ending == :too_much_yogurt) == lacks_sparks
  }

  if @is_over() { return }

  if lacks_sparks and not @is_met(ringing) {
    @close(:over(:too_much_yogurt))
  } else if @misses == last_miss {
    @close(:over(:three_misses))
  } else if @stage == :between_calls and is_on_beat {
    @called = call.draw(@number(), seats, copy @called, edit @rng)
    @stage = :calling
  }
}

fn Encore.close(edit self, next: Stage) {
  require next != :calling

  @stage = next
  @waited = 0
  @held = 0
}

// A new call scores once if just its players ring for a whole bar within its time, and otherwise
// not at all. `heard` is who rang in each tick since. The game never calls this. It is here for its
// claim.
pub fn after_hearing(start: Encore, heard: [List<Bool>]) -> Encore {
  proved require start.stage == :calling and start.waited == 0
  spec time = ticks_allowed(start.number())
  spec has_bar = any end in 96..=min(heard.size, time) { is_bar(heard, end, start.called) }
  claim result.score == start.score + if has_bar { 1 } else { 0 }
  claim result.misses == start.misses + if not has_bar and heard.size >= time { 1 } else { 0 }

  var encore = start
  for tick, rang in heard {
    spec had_bar = any end in 96..=min(tick, time) { is_bar(heard, end, start.called) }

    invariant encore.score == start.score + if had_bar { 1 } else { 0 }
    invariant encore.misses == start.misses + if not had_bar and tick >= time { 1 } else { 0 }
    invariant (encore.stage == :calling) == (not had_bar and tick < time)
    invariant if encore.stage == :calling {
      encore.waited == tick
        and (every earlier in tick - encore.held..tick { heard[earlier] == start.called })
        and (encore.held == tick or heard[tick - encore.held - 1] != start.called)
    }

    encore.listen(rang, tick)
  }

  encore
}

spec fn is_bar(heard: [List<Bool>], end: Int, called: [Bool]) -> Bool {
  96 <= end <= heard.size and every tick in end - 96..end { heard[tick] == called }
}
