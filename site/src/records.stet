// The quickest full chorus with each pepper, and its best encore.
import json { Json }
import ./pepper { Pepper }

type Ticks = Int where it >= 0
type Score = Int where it >= 0

// The keys are the peppers' names.
pub data Records { best_ticks: Map<Text, Ticks> = Map(), best_scores: Map<Text, Score> = Map() }
pub Records is Json

// In ticks.
pub fn Records.best_time(self, pepper: Pepper) -> Int? { Int(try @best_ticks.get(pepper.name)) }

pub fn Records.add_time(edit self, pepper: Pepper, ticks: Int) {
  require ticks >= 0
  claim @best_time(pepper) == min(ticks, (old @best_time(pepper)) else ticks)
  claim every other: Pepper {
    other == pepper or @best_time(other) == old @best_time(other)
  }

  claim identical(@best_scores, old @best_scores)

  @best_ticks[pepper.name] = min(ticks, @best_time(pepper) else ticks)
}

pub fn Records.best_score(self, pepper: Pepper) -> Int { @best_scores.get(pepper.name) else 0 }

pub fn Records.add_score(edit self, pepper: Pepper, score: Int) {
  claim @best_score(pepper) == max(score, old @best_score(pepper))
  claim every other: Pepper {
    other == pepper or @best_score(other) == old @best_score(other)
  }

  claim identical(@best_ticks, old @best_ticks)

  if score > @best_score(pepper) { @best_scores[pepper.name] = score }
}

pub fn time_text(pepper: Pepper, ticks: Int) -> Text {
  "{(F64(ticks) * pepper.tick_seconds()).to_fixed(1)} s"
}

expect time_text(:scotch_bonnet, 25 * 24) == "12.5 s"
