// The round that's being played, and the clock that drives it.
import ./hand
import ./pepper { Pepper }
import ./reading
import ./round { Round }

// A hidden tab gets no frames, so a long gap counts as a short one.
const longest_frame_seconds = 0.25

pub var round = Round(:jalapeno)

// How far time has got from one tick to the next, from 0 to 1.
pub var progress = 0.0

pub live readings = reading.readings(@round)

// Puts an unbitten pepper on a clean tongue.
pub fn serve(pepper: Pepper) {
  @round = Round(pepper)
  @progress = 0.0
}

pub fn bite() { @round.bite() }

// The rules run in whole ticks, so the game is the same at any frame rate.
pub fn advance(seconds: F64) {
  if not @round.is_bitten { return }

  @progress += min(seconds, longest_frame_seconds) / @round.pepper.tick_seconds()
  while @progress >= 1.0 {
    @progress -= 1.0
    tick()
  }
}

fn tick() { @round.tick(hand.pressed_point) }
