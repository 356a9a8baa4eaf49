import test_tabs { role, wait }
import ./playing {
  big_drum, bite, drag, has_spoon, is_running, lower_flock, open_game, text_of, tongue,
}

with test_tabs

test "an alarm doesn't tire during a pause, or while the help is open" {
  set_time_limit(120s)
  tab = open_game()
  bite(tab)
  drag(tab, lower_flock, big_drum)
  tab.set_frame_rate(4)
  tab.press("p")
  wait(1s)
  tab.click("Carry on")
  tab.click("How to play")
  wait(1s)
  expect tab.is_visible(role(:dialog))
  tab.click("Got it")
  expect text_of(tab, ".is-playing .caption") == "96 beats"
  wait(1s)
  expect text_of(tab, ".is-playing .caption") == "95 beats"
}

test "there's no yogurt before the bite or during a pause" {
  set_time_limit(120s)
  tab = open_game()
  tab.press("y")
  tab.press("p")
  bite(tab)
  tab.click(tongue)
  tab.press("y")
  tab.press("p")
  tab.click(tongue)
  expect text_of(tab, "#sparks") == "1,000 sparks"
  tab.press("p")
  tab.click(tongue)
  expect text_of(tab, "#sparks") != "1,000 sparks"
}

test "W gulps water, but not during a pause" {
  set_time_limit(120s)
  tab = open_game()
  bite(tab)
  drag(tab, lower_flock, big_drum)
  tab.set_frame_rate(4)
  for key in ["p", "w", "p"] { tab.press(key) }
  wait(1s)
  expect text_of(tab, "#playing") == "1 of 3 playing"
  tab.press("w")
  wait(1s)
  expect text_of(tab, "#playing") == "0 of 3 playing"
}

test "a P that's held down pauses once, however often it repeats" {
  set_time_limit(120s)
  tab = open_game()
  bite(tab)
  tab.key_down("p")
  for _ in 0..3 {
    tab.key_repeat("p")
    expect tab.is_visible("Paused") and not is_running(tab)
  }

  tab.key_up("p")
  expect tab.is_visible("Paused")
}

test "starting over ends a pause, and puts the spoon back" {
  set_time_limit(120s)
  tab = open_game()
  tab.click("Take a bite")
  for key in ["y", "p", "r"] { tab.press(key) }
  tab.click("Take a bite")
  expect tab.is_enabled("Yogurt") and not has_spoon(tab)
}

test "the help explains the encore and lists its key, and a phone can reach the end of it" {
  set_time_limit(120s)
  tab = open_game()
  tab.resize(320, 568)
  tab.press("?")
  expect text_of(tab, ".help p").contains("Encore. After a full chorus, the dancers call the tune.")
  expect text_of(tab, ".help p").contains("“Encore again” puts the herds back")
  expect text_of(tab, ".help dl").contains("Encore E")
  tab.click("Got it")
  expect not tab.is_visible(role(:dialog))
}
