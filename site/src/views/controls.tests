import test_tabs { becomes_true, wait }
import vectors { vec2 }
import ../plane { direction }
import ../playing {
  big_drum, bite, color_at, crowd_the_touchy_whistle, drag, has_spoon, lower_flock, open_game,
  spoon_onto, text_of, tongue, touchy_whistle, whistle_caption,
}

with test_tabs

test "water empties the rings, and keeps every spark" {
  set_time_limit(120s)
  tab = open_game()
  expect tab.is_disabled("Water") and tab.is_disabled("Yogurt")
  bite(tab)
  drag(tab, lower_flock, big_drum)
  wait(700ms)
  expect text_of(tab, "#playing") == "1 of 3 playing"
  tab.double_click("Water")
  wait(1500ms)
  expect text_of(tab, "#playing, #sparks") == "0 of 3 playing | 1,000 sparks"
}

test "yogurt rescues a numb ring at the price of its herd, one spoonful at a time" {
  set_time_limit(120s)
  tab = open_game()
  crowd_the_touchy_whistle(tab)
  tab.set_frame_rate(4)
  expect becomes_true(8s, () => whistle_caption(tab) == "Numb")
  spoon_onto(tab, touchy_whistle)
  wait(250ms)
  expect whistle_caption(tab) == "0 / 70"
    and color_at(tab, touchy_whistle + vec2(47.0, 0.0)).b > 200
  left = text_of(tab, "#sparks b").to_int() else panic("fewer than 1,000 has no comma")
  expect 750 < left <= 930
  expect not has_spoon(tab)
}

test "a dollop is drawn as large as the circle in which it puts out sparks" {
  set_time_limit(120s)
  tab = open_game()
  bite(tab)
  bare_cloth = vec2(220.0, 680.0)
  spoon_onto(tab, bare_cloth)
  wait(100ms)

  // Its scalloped edge lies between 51 and 58 from its middle.
  for i in 0..7 {
    way = direction(F64(i) / 7.0)
    expect color_at(tab, bare_cloth + way * 49.0).g == 244
    expect color_at(tab, bare_cloth + way * 61.0).g < 225
  }
}

test "a spoon that's interrupted or put back spills nothing" {
  set_time_limit(120s)
  tab = open_game()
  bite(tab)
  tab.click("Yogurt")
  tab.finger_down(tongue, 330.0, 400.0)
  tab.cancel_touch()
  tab.click("Yogurt")
  drag(tab, lower_flock, big_drum)
  expect text_of(tab, "#sparks") == "1,000 sparks"
}
