// Frames come unevenly, and an ear would hear that. So notes are played a moment late, at a fixed
// offset between the tune's clock and the speaker's. Times are in seconds.
const usual_delay = 0.05
const longest_delay = 0.15

// The first note sets the offset. After that it only changes when a pause, a stall or a new round
// has moved the two clocks apart.
pub fn next_offset(offset: F64?, tune_time: F64, speaker_time: F64) -> F64 {
  // No note is ever put in the past, or more than a moment ahead.
  claim if is_in_range(tune_time) and is_in_range(speaker_time) {
    0.004 <= tune_time + result - speaker_time <= 0.151
  }

  if offset is some(kept) and 0.005 <= tune_time + kept - speaker_time <= longest_delay {
    return kept
  }

  speaker_time + usual_delay - tune_time
}

// Rounding grows with the clocks, so the proofs stop at eleven days.
spec fn is_in_range(time: F64) -> Bool { 0.0 <= time <= 1e6 }

// Once a note has set the offset, one that's sent up to 40 ms earlier or later than that one was
// leaves it alone. So at 25 frames a second or more, the rhythm is the tune's and not the frames'.
pub proof fn jitter_leaves_the_rhythm_alone(
  earlier: F64?,
  first_time: F64,
  first_sent: F64,
  time: F64,
  sent: F64,
) {
  require is_in_range(first_time), is_in_range(first_sent), is_in_range(time), is_in_range(sent)
  require -0.04 <= (sent - time) - (first_sent - first_time) <= 0.04

  // It may be the very first note, or the first after a pause, a stall or a new bite.
  spec offset = next_offset(earlier, first_time, first_sent)
  claim if earlier != offset { next_offset(offset, time, sent) == offset }
}

test "the first note gets the usual delay, even if the clocks nearly agree" {
  expect (0.6 + next_offset(none, 0.6, 0.58)).is_near(0.63, 1e-9)
}

test "early and late frames leave the rhythm alone" {
  expect next_offset(10.05, 3.0, 13.0 + each(-0.03, 0.0, 0.03)) == 10.05
}

test "after a pause or a jump, the next note comes at the usual delay" {
  tune_time = each(0.0, 60.0)
  expect (tune_time + next_offset(10.05, tune_time, 13.0)).is_near(13.05, 1e-9)
}
