// Has the bandleader play many first and second encores on each tongue, and checks that it answers
// six calls in each. The flock is chaotic, so run this after any change to it, to a layout or to
// the bandleader:
//
//   stet run --release slow/many_encores.stet
import parallel
import /site/src/bandleader { Bandleader }
import /site/src/pepper { Pepper }
import /site/src/round { Round }

const encores_per_tongue = 500

fn won(pepper: Pepper) -> Round {
  var round = Round(pepper)
  round.bite()
  var leader = Bandleader(round)
  while not round.band.is_in_chorus() { round.tick(leader.play(round)) }
  round
}

fn after_an_encore(chorus: Round) -> Round {
  var round = chorus
  round.start_encore(0)
  var leader = Bandleader(round)
  while not round.is_encore_over() { round.tick(leader.play(round)) }
  round
}

// The calls that it misses before its sixth answer, of which three end the encore. Each seed also
// leaves the offer waiting for a different time, of up to two minutes.
fn misses_on_the_way(offer: Round, seed: Int) -> Int {
  var round = offer
  for _ in 0..seed * seed % 4801 { round.tick(none) }
  round.start_encore(seed)
  var leader = Bandleader(round)
  loop {
    encore = round.encore else panic("the bandleader spends no sparks")
    if encore.score == 6 or encore.is_over() { return encore.misses }
    round.tick(leader.play(round))
  }
}

// Returns how many of the encores fell short.
fn try_encores(offer: Round, kind: Str) -> Int {
  seeds = List.filled_by(encores_per_tongue, seed => seed)
  misses = parallel.map(seeds, seed => misses_on_the_way(offer, seed))
  tally = [0, 1, 2, 3].map(count => "{misses.count(missed => missed == count)}").join(", ")
  Console.print("{offer.pepper.title}: {kind} encores with 0, 1, 2 and 3 misses: {tally}")
  failed = seeds.filter(seed => misses[seed] == 3)
  for seed in failed { Console.print("  answered fewer than six with seed {seed}") }
  failed.size
}

fn main() -> u8 {
  var failures = 0
  for pepper in Pepper.all {
    chorus = won(pepper)
    failures += try_encores(chorus, "first") + try_encores(after_an_encore(chorus), "second")
  }

  if failures == 0 { 0 } else { 1 }
}
