import test_tabs { BrowserTab, becomes_true, wait }
import vectors { vec2 }
import ../playing {
  big_drum, bite, color_at, drag, lower_flock, open_game, scoreboard, tongue, watch_a_win,
}

data Ear {}

Ear is Speaker {
  fn play(self, _sound: Sound, _tune_time: F64?) {}
}

with test_tabs, Speaker = Ear {}

test "a crowded ring adds its own instrument, on the beat" {
  set_time_limit(120s)
  tab = open_game()
  bite(tab)
  expect Speaker.play.calls.map(call => call.args.sound.voice) == [:crunch, :pulse, :pulse]
  drag(tab, lower_flock, big_drum)
  wait(1300ms)

  // At 100 beats a minute, a beat is 600 ms. The herd arrives 2.3 seconds after the bite.
  notes = Speaker.play.calls.filter(call => call.args.sound.voice is :band(_))
  expect notes.all(call => call.args.sound.voice == :band(:big_drum))
  expect notes.filter_map(call => call.args.tune_time?.to_fixed(3)) == ["2.400", "3.000", "3.600"]
}

test "muting silences everything, and is remembered" {
  set_time_limit(120s)
  tab = open_game()
  tab.click("Mute")
  tab.reload()
  bite(tab)
  tab.click("Water")
  expect Speaker.play.calls.is_empty()
  tab.click("Unmute")
  tab.click("Water")
  expect Speaker.play.calls.any(call => call.args.sound.voice == :gulp)
}

fn verdicts_heard() -> List<Voice> {
  voices = Speaker.play.calls.map(call => call.args.sound.voice)
  voices.filter(voice => voice is :cheer | :bravo | :groan)
}

// The word's patch is lime for an answer, and ash for a miss.
fn flourish_dye(tab: BrowserTab) -> (Int, Int, Int) {
  color = color_at(tab, vec2(430.0, 466.0))
  (color.r, color.g, color.b)
}

test "an answer and a miss each get their own sound, once, and their own flourish" {
  set_time_limit(300s)
  tab = watch_a_win("Jalapeño")
  tab.press("e")
  expect becomes_true(15s, () => scoreboard(tab).contains("Score 1"))
  wait(250ms)
  expect verdicts_heard() == [:cheer, :bravo] and flourish_dye(tab) == (94, 224, 138)

  tab.click(tongue)
  tab.press("w")
  wait(2s)
  expect flourish_dye(tab) != (94, 224, 138)
  expect becomes_true(40s, () => scoreboard(tab).ends_with("Misses 1/3"))
  wait(250ms)
  expect verdicts_heard() == [:cheer, :bravo, :groan] and flourish_dye(tab) == (98, 107, 150)
}
