// A button that goes away at the first click leaves the second to land on whatever was behind it.
import test_tabs { BrowserTab, css, role, wait }
import vectors { vec2 }
import ./playing {
  Pointer, bite, buttons_by_tab, has_spoon, is_leader_playing, is_running, open_game, press_spot,
  press_twice, spot_of, text_of, tongue, wait_for_the_chorus, wait_for_the_third_miss, watch_a_win,
  win_the_first_tongue,
}

with test_tabs

test "a double click on Got it keeps the yogurt on the spoon, and a click a second later drops it" {
  set_time_limit(120s)
  tab = open_game()
  tab.resize(1366, 768)
  tab.click("Ghost pepper")
  bite(tab)
  for button in ["Yogurt", "How to play"] { tab.click(button) }
  spot = spot_of(tab, "Got it")
  tab.double_click("Got it")
  expect not tab.is_visible(role(:dialog))
  expect text_of(tab, "#sparks") == "1,000 sparks" and has_spoon(tab)
  wait(1s)
  press_spot(tab, spot, :mouse)
  expect text_of(tab, "#sparks") != "1,000 sparks" and not has_spoon(tab)
}

test "a double click on Carry on spills no yogurt" {
  set_time_limit(120s)
  tab = open_game()
  tab.click("Cayenne")
  bite(tab)
  for key in ["y", "p"] { tab.press(key) }
  tab.double_click("Carry on")
  expect text_of(tab, "#sparks") == "1,000 sparks" and tab.is_enabled("Yogurt")
}

test "the bandleader plays on and wins after a double click on Carry on or Got it" {
  set_time_limit(120s)
  (width, height, pointer) = each((1280, 800, Pointer.mouse), (390, 664, Pointer.finger))
  (stop, carry_on) = each(("Pause", "Carry on"), ("How to play", "Got it"))
  tab = open_game()
  tab.resize(width, height)
  tab.set_frame_rate(4)
  tab.click("Show me")
  wait(2s)
  tab.click(stop)
  wait(1s)
  press_twice(tab, spot_of(tab, carry_on), pointer)
  expect is_leader_playing(tab)
  wait_for_the_chorus(tab)
}

// Any press on the picture would now send the bandleader away, and one with the spoon spill it.
fn start_show_me(tab: BrowserTab, keys: [Str]) {
  wait(600ms)
  if tab.is_visible(role(:dialog)) { tab.press("escape") }
  tab.press_in("Show me", "enter")
  for key in keys { tab.press(key) }
}

fn are_keys_stranded(tab: BrowserTab) -> Bool { is_running(tab) and not tab.is_focused(tongue) }

fn is_tongue_untouched(tab: BrowserTab) -> Bool {
  if tab.is_visible(role(:dialog)) { tab.press("escape") }
  if tab.is_visible("Carry on") { tab.press("p") }
  if has_spoon(tab) { tab.press("y") }
  tab.is_visible("Take a bite") or is_leader_playing(tab)
}

test "no button's double click or tap spills yogurt, ends Show me or strands the keys" {
  set_time_limit(600s)
  (width, height, pointer) = each((1366, 768, Pointer.mouse), (390, 664, Pointer.finger))
  tab = open_game()
  tab.resize(width, height)
  tab.set_frame_rate(2)
  var culprits = List<Text>()
  scenes: List<List<Str>> = [["y"], ["p"], ["?"], ["y", "?"]]
  for keys in scenes {
    start_show_me(tab, keys)
    buttons: List<Text> = if keys.has("?") { ["Got it"] } else { buttons_by_tab(tab) }
    for button in buttons {
      start_show_me(tab, keys)
      press_twice(tab, spot_of(tab, button), pointer)
      if are_keys_stranded(tab) or not is_tongue_untouched(tab) {
        culprits.push("{button} after {keys.join(" ")}")
      }
    }
  }

  expect culprits == []
}

test "a press just after one on a button counts, unless it's within half a second and 40 pixels" {
  set_time_limit(300s)
  pointer = each(Pointer.all)
  tab = open_game()
  tab.resize(390, 664)
  tab.set_frame_rate(2)
  var wrong = List<(Duration, F64)>()
  for gap in [0ms, 480ms, 520ms] {
    for drift in [0.0, 38.0, 42.0] {
      tab.press("r")
      wait(600ms)
      spot = spot_of(tab, "Take a bite")
      press_spot(tab, spot, pointer)
      tab.press("y")
      wait(gap)
      press_spot(tab, spot + vec2(0.6, -0.8) * drift, pointer)
      if has_spoon(tab) != (gap < 500ms and drift < 40.0) { wrong.push((gap, drift)) }
    }
  }

  expect wrong == []
}

test "quick presses that all begin on the tongue all count" {
  set_time_limit(120s)
  pointer = each(Pointer.all)
  tab = open_game()
  tab.resize(390, 664)
  bite(tab)
  spot = spot_of(tab, tongue)
  for _ in 0..3 {
    tab.press("y")
    press_spot(tab, spot, pointer)
    expect not has_spoon(tab)
  }
}

test "a double click outside the help closes it, and keeps the yogurt on the spoon" {
  set_time_limit(120s)
  tab = open_game()
  tab.resize(1600, 1100)
  tab.set_frame_rate(2)
  tab.click("Take a bite")
  spot = spot_of(tab, tongue) + vec2(330.0, 0.0)
  for key in ["y", "?"] { tab.press(key) }
  press_twice(tab, spot, each(Pointer.all))
  expect not tab.is_visible(role(:dialog)) and has_spoon(tab)
  wait(1s)
  press_spot(tab, spot, :mouse)
  expect not has_spoon(tab)
}

test "after a double click on Carry on, Space presses on the tongue and not on the sign behind" {
  set_time_limit(300s)
  tab = win_the_first_tongue()
  for sign in ["Full chorus!", "Encore over"] {
    if sign == "Encore over" {
      tab.resize(320, 568)
      for key in ["e", "w"] { tab.press(key) }
      wait_for_the_third_miss(tab)
    }

    for (width, height, pointer) in [(390, 664, Pointer.finger), (1280, 800, Pointer.mouse)] {
      tab.resize(width, height)
      for key in ["y", "p"] { tab.press(key) }
      wait(600ms)
      press_twice(tab, spot_of(tab, "Carry on"), pointer)
      tab.key_down("space")
      wait(250ms)
      tab.key_up("space")
      expect tab.is_visible(sign) and tab.attribute("Jalapeño", "aria-pressed") == "true"
      expect not has_spoon(tab)
    }
  }
}

test "wherever on Carry on or Got it a double click lands, the keys end up on the tongue" {
  set_time_limit(300s)
  tab = watch_a_win("Jalapeño")
  var strandings = List<Text>()
  for (width, height) in [(320, 568), (390, 664), (1280, 800)] {
    tab.resize(width, height)
    for (key, button) in [("p", "Carry on"), ("?", "Got it")] {
      for pointer in Pointer.all {
        for across in [-0.4, 0.0, 0.4] {
          tab.press_in(tongue, key)
          wait(500ms)
          spot = spot_of(tab, button) + vec2(across * tab.bounding_box(button).width, 0.0)
          press_twice(tab, spot, pointer)
          expect is_running(tab) and tab.is_visible("Full chorus!")
          if are_keys_stranded(tab) { strandings.push(tab.name_of(css(":focus"))) }
        }
      }
    }
  }

  expect strandings == []
}
