// Frames come unevenly, and an ear would hear that. So notes are played a moment late, at a fixed
// offset between the tune's clock and the speaker's. Times are in seconds.
const usual_delay = 0.05
const longest_delay = 0.15

// The offset only changes when a pause or a new round has moved the two clocks apart.
pub fn next_offset(offset: F64, tune_time: F64, speaker_time: F64) -> F64 {
  delay = tune_time + offset - speaker_time
  if 0.005 <= delay <= longest_delay { offset } else { speaker_time + usual_delay - tune_time }
}

test "early and late frames leave the rhythm alone" {
  expect next_offset(10.05, 3.0, 13.0 + each(-0.03, 0.0, 0.03)) == 10.05
}

test "after a pause or a jump, the next note comes at the usual delay" {
  tune_time = each(0.0, 60.0)
  expect (tune_time + next_offset(10.05, tune_time, 13.0)).is_near(13.05, 1e-9)
}
