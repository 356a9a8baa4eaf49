// The round that's being played, and the clock that drives it.
import storage
import ./bandleader { Bandleader }
import ./encore { Encore }
import ./music/playback
import ./pepper { Pepper }
import ./plane { Point }
import ./reading
import ./records { Records }
import ./round { Round }

pub var round = Round(:jalapeno)

// How far time has got from one tick to the next, from 0 to 1.
pub var progress = 0.0

// Where the player is pressing on the cloth.
var pressed_point: Point? = none

// While this is true, the next press brings yogurt in place of a ripple.
pub var has_spoon = false

// How things stood when this round was won.
pub data Win { ticks: Int, sparks: Int }

pub var win: Win? = none

// The bandleader's share in a round that began with Show me.
data Demonstration {
  // This is none once the player has taken over, and after the chorus or an encore has ended.
  leader: Bandleader?,
  // If the chorus was its own, it comes back for every encore.
  has_won: Bool = false,
}

var demonstration: Demonstration? = none

pub var is_paused = false
pub var is_help_open = false

live saved_records = storage.slot("records", Records {})

pub live bests = @saved_records.value
pub live is_under_way = @round.is_bitten and not @is_paused and not @is_help_open
pub live readings = reading.readings(@round)
pub live leaders_hand: Point? = @demonstration?.leader?.hand
pub live has_leader = @leaders_hand is not none

// A round that the bandleader has helped with sets no record, even if it's taken over.
pub live was_helped = @demonstration is not none

// Puts an unbitten pepper on a clean tongue.
pub fn serve(pepper: Pepper) {
  @round = Round(pepper)
  @progress = 0.0
  @win = none
  @demonstration = none
  @is_paused = false
  @has_spoon = false
}

pub fn bite() {
  @round.bite()
  playback.effect(:crunch)
}

pub fn demonstrate() {
  serve(@round.pepper)
  bite()
  @demonstration = Demonstration { leader: Bandleader(@round) }
}

pub fn start_encore() {
  if not @is_under_way or not @round.offers_encore() { return }

  @round.start_encore(Random.below(Int.max_value()))
  if edit @demonstration is some(shown) and shown.has_won {
    shown.leader = Bandleader(@round)
    @round.drop_ripple()
  }
}

pub fn toggle_pause() { @is_paused = @round.is_bitten and not @is_paused }

pub fn show_help(is_open: Bool) { @is_help_open = is_open }

pub fn gulp_water() {
  @round.gulp_water()
  playback.effect(:gulp)
}

pub fn toggle_spoon() { @has_spoon = not @has_spoon }

pub fn spoon_yogurt(center: Point) {
  @round.spoon_yogurt(center)
  @has_spoon = false
  dismiss_leader()
  playback.effect(:plop)
}

pub fn press_at(point: Point) {
  @pressed_point = point
  dismiss_leader()
}

fn dismiss_leader() {
  if edit @demonstration is some(shown) and shown.leader is not none {
    shown.leader = none
    @round.drop_ripple()
  }
}

// The ripple goes at once. If it waited for a tick, a quick second press would drag it over there.
pub fn let_go() {
  @pressed_point = none
  @round.drop_ripple()
}

// The rules run in whole ticks, so the game is the same at any frame rate.
pub fn advance(seconds: F64) {
  if not @is_under_way { return }

  @progress += seconds / @round.pepper.tick_seconds()
  while @progress >= 1.0 {
    @progress -= 1.0
    tick()
  }
}

fn tick() {
  hand = next_press()
  @round.tick(hand)
  playback.band(@round, @readings)
  if @win is none and @round.band.is_in_chorus() { celebrate() }
  if @round.encore is some(encore) and encore.verdict?.tick == @round.band.clock { settle(encore) }
  if @round.is_encore_over() { dismiss_leader() }
}

// Moves the bandleader's hand, if it's playing, and returns where the cloth is pressed.
fn next_press() -> Point? {
  if edit @demonstration is some(shown) and edit shown.leader is some(leader) {
    return leader.play(@round)
  }

  @pressed_point
}

// A call has just been answered or missed.
fn settle(encore: Encore) {
  playback.effect(if encore.verdict?.is_answer == true { :bravo } else { :groan })
  (pepper, score) = (@round.pepper, encore.score)
  if not @was_helped and score > @bests.best_score(pepper) {
    @saved_records.change(it => it.add_score(pepper, score))
  }
}

fn celebrate() {
  (pepper, ticks) = (@round.pepper, @round.band.clock)
  @win = Win { ticks, sparks: @round.spark_count() }
  if edit @demonstration is some(shown) { shown.has_won = shown.leader is not none }
  if not @was_helped { @saved_records.change(it => it.add_time(pepper, ticks)) }
  dismiss_leader()
  playback.effect(:cheer)
}
