// Frames come unevenly, and an ear would hear that. So notes are played a moment late, at a fixed
// offset between the tune's clock and the speaker's. Times are in seconds.
const usual_delay = 0.05
const longest_delay = 0.15

// The first note sets the offset. After that it only changes when a pause, a stall or a new round
// has moved the two clocks apart.
pub fn next_offset(offset: F64?, tune_time: F64, speaker_time: F64) -> F64 {
  if offset is some(kept) and 0.005 <= tune_time + kept - speaker_time <= longest_delay {
    return kept
  }

  speaker_time + usual_delay - tune_time
}

test "the first note gets the usual delay, even if the clocks nearly agree" {
  expect (0.6 + next_offset(none, 0.6, 0.58)).is_near(0.63, 1e-9)
}

test "early and late frames leave the rhythm alone" {
  expect next_offset(10.05, 3.0, 13.0 + each(-0.03, 0.0, 0.03)) == 10.05
}

test "after a pause or a jump, the next note comes at the usual delay" {
  tune_time = each(0.0, 60.0)
  expect (tune_time + next_offset(10.05, tune_time, 13.0)).is_near(13.05, 1e-9)
}
