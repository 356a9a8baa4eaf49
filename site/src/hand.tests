import test_tabs { BrowserTab, css, wait }
import ./playing {
  big_drum, bite, click_at, color_at, drag, glide, has_spoon, lower_flock, on_screen, open_game,
  shows_herd, text_of, tongue,
}

with test_tabs

test "the tongue is indigo until a bite spills red sparks on it" {
  set_time_limit(120s)
  tab = open_game()
  color = color_at(tab, lower_flock)
  expect color.b > color.r + 40
  bite(tab)
  expect shows_herd(tab, lower_flock) and not tab.is_visible("Take a bite")
}

test "dragging herds the sparks, and hovering doesn't" {
  set_time_limit(120s)
  tab = open_game()
  bite(tab)
  glide(tab, lower_flock, big_drum)
  expect not shows_herd(tab, big_drum)
  drag(tab, lower_flock, big_drum)
  expect shows_herd(tab, big_drum)
}

test "a second finger neither takes the ripple nor drops it" {
  set_time_limit(120s)
  tab = open_game()
  bite(tab)
  start = on_screen(tab, lower_flock)
  tab.finger_down(tongue, start.x, start.y)
  tab.finger_down(tongue, 100.0, 200.0, finger: 2)
  wait(200ms)
  tab.finger_up(finger: 2)
  for step in 1..=8 {
    pixel = on_screen(tab, lower_flock.mix(big_drum, F64(step) / 8.0))
    tab.finger_move(tongue, pixel.x, pixel.y)
    wait(200ms)
  }

  expect shows_herd(tab, big_drum)
}

test "a touch that's interrupted lets go of the ripple" {
  set_time_limit(120s)
  tab = open_game()
  bite(tab)
  tab.finger_down(tongue, 100.0, 200.0)
  tab.cancel_touch()
  drag(tab, lower_flock, big_drum)
  expect shows_herd(tab, big_drum)
}

test "a press just after a release starts a new ripple, and leaves the last herd where it is" {
  set_time_limit(120s)
  tab = open_game()
  bite(tab)
  drag(tab, lower_flock, big_drum)
  drag(tab, vec2(380.0, 470.0), vec2(215.0, 340.0))
  wait(700ms)
  expect text_of(tab, ".is-playing b") == "Big drum | Iron bell"
}

// On the first tongue, this takes a herd from where the hand starts to the big drum.
fn herd_down_by_keys(tab: BrowserTab) {
  tab.key_down("space")
  wait(100ms)
  tab.key_down("down")
  wait(500ms)
  tab.key_up("down")
  wait(200ms)
  tab.key_up("space")
  wait(600ms)
}

test "the arrows and the space bar drag a herd" {
  set_time_limit(120s)
  tab = open_game()
  bite(tab)
  herd_down_by_keys(tab)
  expect text_of(tab, ".is-playing b") == "Big drum"
}

test "the keys herd after Carry on" {
  set_time_limit(120s)
  tab = open_game()
  bite(tab)
  for key in ["p", "tab", "enter"] { tab.press(key) }
  herd_down_by_keys(tab)
  expect text_of(tab, "#playing") == "1 of 3 playing"
}

test "the keys herd after Resume, and don't pause again" {
  set_time_limit(120s)
  tab = open_game()
  bite(tab)
  for button in ["Pause", "Resume"] { tab.click(button) }
  herd_down_by_keys(tab)
  expect text_of(tab, "#playing") == "1 of 3 playing" and tab.is_visible("Pause")
}

test "keys that are held when the focus leaves are let go" {
  set_time_limit(120s)
  tab = open_game()
  bite(tab)
  tab.key_down("space")
  tab.key_down("down")
  tab.focus("Water")
  wait(500ms)
  expect shows_herd(tab, vec2(430.0, 625.0)) and not shows_herd(tab, big_drum)
}

// The spoon's rim is cream.
fn shows_spoon(tab: BrowserTab, center: Point) -> Bool {
  wait(200ms)
  color_at(tab, center - vec2(58.0, 0.0)).g == 244
}

test "a spoon that's picked up by keyboard shows where it will land" {
  set_time_limit(120s)
  tab = open_game()
  tab.press_in("Take a bite", "enter")
  tab.press("y")
  expect shows_spoon(tab, vec2(430.0, 577.5))
}

test "Space on the Yogurt button takes the spoon, and only the next Space empties it" {
  set_time_limit(120s)
  tab = open_game()
  bite(tab)
  for key in ["tab", "tab", "space"] { tab.press(key) }
  middle = vec2(430.0, 577.5)
  expect shows_spoon(tab, middle) and text_of(tab, "#sparks") == "1,000 sparks"
  tab.press("space")
  expect text_of(tab, "#sparks") != "1,000 sparks"
  wait(100ms)
  for side in [-49.0, 49.0] { expect color_at(tab, middle + vec2(side, 0.0)).g == 244 }
}

test "a double click on Carry on spills no yogurt" {
  set_time_limit(120s)
  tab = open_game()
  tab.click("Cayenne")
  bite(tab)
  for key in ["y", "p"] { tab.press(key) }
  tab.double_click("Carry on")
  expect text_of(tab, "#sparks") == "1,000 sparks" and tab.is_enabled("Yogurt")
}

test "a press empties the spoon right up to the tongue's hem, and nowhere else in the picture" {
  set_time_limit(300s)
  tab = open_game()
  tab.click("Take a bite")
  var wrong = List<(F64, F64)>()
  for y in [20.0, 100.0, 165.0, 185.0, 625.0, 870.0, 970.0, 990.0] {
    for x in [60.0, 82.0, 185.0, 430.0, 675.0, 778.0, 800.0] {
      if not has_spoon(tab) { tab.press("y") }
      click_at(tab, vec2(x, y))
      has_fallen = not has_spoon(tab)
      is_on_tongue = y > 175.0 and vec2(x - 430.0, max(y - 625.0, 0.0)).length() < 355.0
      if has_fallen != is_on_tongue { wrong.push((x, y)) }
    }
  }

  expect wrong == []
}

test "a second finger doesn't hide the spoon that the first is aiming" {
  set_time_limit(120s)
  tab = open_game()
  bite(tab)
  tab.click("Yogurt")
  pixel = on_screen(tab, big_drum)
  tab.finger_down(tongue, pixel.x, pixel.y)
  expect shows_spoon(tab, big_drum)
  tab.finger_down(tongue, 100.0, 200.0, finger: 2)
  tab.finger_up(finger: 2)
  expect shows_spoon(tab, big_drum)
}
