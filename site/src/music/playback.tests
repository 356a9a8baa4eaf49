import test_tabs { wait }
import ../playing { big_drum, bite, drag, lower_flock, open_game }

data Ear {}

Ear is Speaker {
  fn play(self, _sound: Sound, _tune_time: F64?) {}
}

with test_tabs, Speaker = Ear {}

test "a crowded ring adds its own instrument, on the beat" {
  set_time_limit(120s)
  tab = open_game()
  bite(tab)
  expect Speaker.play.calls.map(call => call.args.sound.voice) == [:crunch, :pulse, :pulse]
  drag(tab, lower_flock, big_drum)
  wait(1300ms)

  // At 100 beats a minute, a beat is 600 ms. The herd arrives 2.3 seconds after the bite.
  notes = Speaker.play.calls.filter(call => call.args.sound.voice is :band(_))
  expect notes.all(call => call.args.sound.voice == :band(:big_drum))
  expect notes.filter_map(call => call.args.tune_time?.to_fixed(3)) == ["2.400", "3.000", "3.600"]
}

test "muting silences everything, and is remembered" {
  set_time_limit(120s)
  tab = open_game()
  tab.click("Mute")
  tab.reload()
  bite(tab)
  tab.click("Water")
  expect Speaker.play.calls.is_empty()
  tab.click("Unmute")
  tab.click("Water")
  expect Speaker.play.calls.any(call => call.args.sound.voice == :gulp)
}
