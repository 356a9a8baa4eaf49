// The hand under a mouse or a finger. keys.tests has the keyboard.
import test_tabs { wait }
import ./playing {
  big_drum, bite, click_at, color_at, drag, glide, has_spoon, lower_flock, on_screen, open_game,
  point_at, shows_herd, shows_spoon, text_of, tongue,
}

with test_tabs

test "the tongue is indigo until a bite spills red sparks on it" {
  set_time_limit(120s)
  tab = open_game()
  color = color_at(tab, lower_flock)
  expect color.b > color.r + 40
  bite(tab)
  expect shows_herd(tab, lower_flock) and not tab.is_visible("Take a bite")
}

test "dragging herds the sparks, and hovering doesn't" {
  set_time_limit(120s)
  tab = open_game()
  bite(tab)
  glide(tab, lower_flock, big_drum)
  expect not shows_herd(tab, big_drum)
  drag(tab, lower_flock, big_drum)
  expect shows_herd(tab, big_drum)
}

test "a second finger neither takes the ripple nor drops it" {
  set_time_limit(120s)
  tab = open_game()
  bite(tab)
  start = on_screen(tab, lower_flock)
  tab.finger_down(tongue, start.x, start.y)
  tab.finger_down(tongue, 100.0, 200.0, finger: 2)
  wait(200ms)
  tab.finger_up(finger: 2)
  for step in 1..=8 {
    pixel = on_screen(tab, lower_flock.mix(big_drum, F64(step) / 8.0))
    tab.finger_move(tongue, pixel.x, pixel.y)
    wait(200ms)
  }

  expect shows_herd(tab, big_drum)
}

test "a touch that's interrupted lets go of the ripple" {
  set_time_limit(120s)
  tab = open_game()
  bite(tab)
  tab.finger_down(tongue, 100.0, 200.0)
  tab.cancel_touch()
  drag(tab, lower_flock, big_drum)
  expect shows_herd(tab, big_drum)
}

test "a press just after a release starts a new ripple, and leaves the last herd where it is" {
  set_time_limit(120s)
  tab = open_game()
  bite(tab)
  drag(tab, lower_flock, big_drum)
  drag(tab, vec2(380.0, 470.0), vec2(215.0, 340.0))
  wait(700ms)
  expect text_of(tab, ".is-playing b") == "Big drum | Iron bell"
}

test "a press empties the spoon right up to the tongue's hem, and nowhere else in the picture" {
  set_time_limit(300s)
  tab = open_game()
  tab.click("Take a bite")
  var wrong = List<(F64, F64)>()
  for y in [20.0, 100.0, 165.0, 185.0, 625.0, 870.0, 970.0, 990.0] {
    for x in [60.0, 82.0, 185.0, 430.0, 675.0, 778.0, 800.0] {
      if not has_spoon(tab) { tab.press("y") }
      click_at(tab, vec2(x, y))
      has_fallen = not has_spoon(tab)
      is_on_tongue = y > 175.0 and vec2(x - 430.0, max(y - 625.0, 0.0)).length() < 355.0
      if has_fallen != is_on_tongue { wrong.push((x, y)) }
    }
  }

  expect wrong == []
}

test "a second finger doesn't hide the spoon that the first is aiming" {
  set_time_limit(120s)
  tab = open_game()
  bite(tab)
  tab.click("Yogurt")
  pixel = on_screen(tab, big_drum)
  tab.finger_down(tongue, pixel.x, pixel.y)
  expect shows_spoon(tab, big_drum)
  tab.finger_down(tongue, 100.0, 200.0, finger: 2)
  tab.finger_up(finger: 2)
  expect shows_spoon(tab, big_drum)
}

test "a right click spills no yogurt, and an ordinary one there does" {
  set_time_limit(120s)
  tab = open_game()
  bite(tab)
  tab.press("y")
  tab.right_click(tongue)
  expect text_of(tab, "#sparks") == "1,000 sparks" and has_spoon(tab)
  tab.click(tongue)
  expect text_of(tab, "#sparks") != "1,000 sparks" and not has_spoon(tab)
}

test "a press that began before the spoon was taken spills no yogurt, and the next does" {
  set_time_limit(120s)
  tab = open_game()
  bite(tab)
  point_at(tab, lower_flock)
  tab.pointer_down()
  tab.press("y")
  tab.pointer_up()
  expect text_of(tab, "#sparks") == "1,000 sparks" and has_spoon(tab)
  click_at(tab, lower_flock)
  expect text_of(tab, "#sparks") != "1,000 sparks" and not has_spoon(tab)
}
