fn duo() -> Band { Band([Alarm(50, 100), Alarm(30, 8)]) }

fn play(edit band: Band, crowds: [Int], ticks: Int) {
  for _ in 0..ticks { band.tick(crowds) }
}

test "an alarm that's crowded early waits for the beat" {
  var band = duo()
  play(edit band, [50, 0], 23)
  expect band.ringing_count() == 0
  play(edit band, [50, 0], 1)
  expect band.alarms.map(alarm => alarm.phase) == [:ringing, :quiet]
}

test "a bar with everyone ringing is a full chorus, which plays on whatever the sparks do" {
  var band = duo()
  play(edit band, [50, 30], 118)
  expect not band.is_in_chorus()
  play(edit band, [50, 30], 1)
  expect band.is_in_chorus()
  play(edit band, [0, 0], 1000)
  expect band.is_in_chorus() and band.ringing_count() == 2
}

test "a touchy alarm that's rung too early spoils the chorus" {
  var band = duo()
  play(edit band, [0, 30], 6 * 24)
  play(edit band, [50, 30], 2 * 24)
  expect band.together == 25
  play(edit band, [50, 30], 1000)
  expect band.alarms[1].phase == :numb and band.together == 0
}

test "a band that's fading or numb comes back after a rest" {
  var band = duo()
  play(edit band, [0, 30], each(8 * 24..10 * 24))
  expect band.alarms[1].vigor() <= 24
  expect after_a_comeback(band, [49, 29], [50, 30]).is_in_chorus()
}
