// Show me, and the bandleader's share in the round that it starts.
import test_tabs { BrowserTab, becomes_true, wait }
import vectors { vec2 }
import ./playing {
  click_at, crowd_every_ring, has_spoon, is_leader_playing, open_game, open_on_a_phone, scoreboard,
  take_over_at_once, text_of, tongue, wait_for_the_chorus, watch_a_win, win_the_first_tongue,
}

with test_tabs

test "Show me wins in the browser too, and sets no record" {
  set_time_limit(120s)
  tab = open_game()
  tab.set_frame_rate(4)
  tab.click("Ghost pepper")
  tab.click("Show me")
  wait(20s)
  expect text_of(tab, "#playing, #sparks") == "8 of 8 playing | 1,000 sparks"
  tab.click("Your turn")
  expect tab.is_visible("Take a bite") and text_of(tab, ".best") == ""
}

test "a press on the tongue takes over from the bandleader" {
  set_time_limit(120s)
  tab = open_game()
  tab.set_frame_rate(4)
  tab.click("Show me")
  tab.click(tongue)
  wait(4s)
  expect text_of(tab, "#playing") == "0 of 3 playing"
}

// This is to the left of the tongue.
const lower_lip: Point = vec2(52.0, 300.0)

test "a click on the lip takes over from the bandleader, except in an encore" {
  set_time_limit(120s)
  tab = open_on_a_phone("Jalapeño")
  tab.click("Show me")
  wait(1s)
  expect is_leader_playing(tab)
  click_at(tab, lower_lip)
  expect not is_leader_playing(tab)

  tab.click("Show me")
  wait_for_the_chorus(tab)
  tab.click("Encore")
  wait(1s)
  click_at(tab, lower_lip)
  expect is_leader_playing(tab)
  tab.click(tongue)
  expect text_of(tab, ".advice").starts_with("The dancers call for")
}

fn take_the_spoon_during_show_me() -> BrowserTab {
  tab = open_on_a_phone("Jalapeño")
  tab.click("Show me")
  wait(1s)
  tab.press("y")
  tab
}

test "the bandleader plays on and wins while the spoon is in hand" {
  set_time_limit(120s)
  tab = take_the_spoon_during_show_me()
  wait_for_the_chorus(tab)
  expect text_of(tab, ".banner p") == "6.6 s, with 1,000 sparks" and has_spoon(tab)
}

test "the bandleader leaves when yogurt falls, even on bare cloth" {
  set_time_limit(120s)
  tab = take_the_spoon_during_show_me()
  click_at(tab, vec2(120.0, 210.0))
  expect not has_spoon(tab) and not is_leader_playing(tab)
  wait(10s)
  expect text_of(tab, "#playing, #sparks") == "0 of 3 playing | 1,000 sparks"
}

test "a round that's taken over from the bandleader sets no best time" {
  set_time_limit(120s)
  tab = open_game()
  take_over_at_once(tab)
  crowd_every_ring(tab)
  tab.set_frame_rate(4)
  expect becomes_true(4s, () => tab.is_visible("Full chorus!"))
  expect text_of(tab, ".best") == ""
}

test "the bandleader plays the encore after its own win, until a press on the tongue" {
  set_time_limit(120s)
  tab = watch_a_win("Jalapeño")
  tab.double_click("Encore")
  expect becomes_true(10s, () => scoreboard(tab).contains("Score 1"))
  expect is_leader_playing(tab)
  tab.click(tongue)
  expect text_of(tab, ".advice").starts_with("The dancers call for")
}

test "the encore is the player's after taking over a round and winning it" {
  set_time_limit(120s)
  tab = win_the_first_tongue(begin: take_over_at_once)
  tab.press("e")
  wait(700ms)
  expect text_of(tab, ".advice").starts_with("The dancers call for")
}
