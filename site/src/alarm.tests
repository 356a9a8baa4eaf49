// Each beat ends on the tick that's on the beat.
fn hold(edit alarm: Alarm, crowd: Int, beats: Int) {
  for tick in 1..=beats * 24 { alarm.tick(crowd, tick % 24 == 0) }
}

fn numb_alarm() -> Alarm {
  var alarm = Alarm(50, 10)
  hold(edit alarm, 50, 11)
  alarm
}

test "an alarm waits for enough sparks, and then for the beat" {
  var alarm = Alarm(50, 10)
  alarm.tick(49, true)
  alarm.tick(50, false)
  expect alarm.phase == :quiet
  alarm.tick(50, true)
  expect alarm.phase == :ringing
}

test "an alarm of ten beats is bright for six, and fades for four" {
  var alarm = Alarm(50, 10)
  alarm.tick(50, true)
  hold(edit alarm, 50, 6)
  expect not alarm.is_fading()
  hold(edit alarm, 50, 2)
  expect alarm.is_fading() and alarm.vigor() == 48
  hold(edit alarm, 50, 2)
  expect alarm.phase == :numb
}

test "a numb alarm recovers only after four beats without the crowd" {
  var alarm = numb_alarm()
  hold(edit alarm, 50, 100)
  hold(edit alarm, 49, 3)
  expect alarm.phase == :numb
  hold(edit alarm, 49, 1)
  expect alarm == Alarm(50, 10)
}

test "a quiet alarm gets back two beats for each beat of silence" {
  var alarm = Alarm(50, 10)
  hold(edit alarm, 50, 7)
  alarm.tick(0, true)
  expect alarm.phase == :quiet and alarm.energy == 4 * 24
  hold(edit alarm, 0, 1)
  expect alarm.energy == 6 * 24
}

test "refreshing a numb alarm skips its rest" {
  var alarm = numb_alarm()
  alarm.refresh()
  expect alarm == Alarm(50, 10)
}
