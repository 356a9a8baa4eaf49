// Gulps once at each tick of the bandleader's play, on each tongue, and checks that it still wins.
// The flock is chaotic, so run this after any change to it, to a layout or to the bandleader:
//
//   stet run --release slow/every_gulp.stet
import parallel
import /site/src/bandleader { Bandleader }
import /site/src/beat { ticks_per_beat }
import /site/src/pepper { Pepper }
import /site/src/round { Round }

const last_beat = 300

// The tick of the full chorus, if there's one by the last beat.
fn winning_tick(pepper: Pepper, gulp_tick: Int?) -> Int? {
  var round = Round(pepper)
  round.bite()
  var leader = Bandleader(round)
  for tick in 0..last_beat * ticks_per_beat {
    if gulp_tick == tick { round.gulp_water() }
    round.tick(leader.play(round))
    if round.band.is_in_chorus() { return round.band.clock }
  }

  none
}

fn main() -> u8 {
  var losses = 0
  for pepper in Pepper.all {
    length = winning_tick(pepper, none) else panic("the bandleader wins if it's left alone")
    wins = parallel.map(List.filled_by(length, tick => tick), tick => winning_tick(pepper, tick))
    Console.print("{pepper.title}: won {wins.count(win => win is not none)} of {length}")
    for tick, win in wins {
      if win is not none { continue }
      Console.print("  lost after a gulp at tick {tick}")
      losses += 1
    }
  }

  if losses == 0 { 0 } else { 1 }
}
