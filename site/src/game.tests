// Show me, and the bandleader's share in the round that it starts.
import test_tabs { becomes_true, wait }
import ./playing {
  crowd_every_ring, open_game, scoreboard, take_over_at_once, text_of, tongue, watch_a_win,
  win_the_first_tongue,
}

with test_tabs

test "Show me wins in the browser too, and sets no record" {
  set_time_limit(120s)
  tab = open_game()
  tab.set_frame_rate(4)
  tab.click("Ghost pepper")
  tab.click("Show me")
  wait(20s)
  expect text_of(tab, "#playing, #sparks") == "8 of 8 playing | 1,000 sparks"
  tab.click("Your turn")
  expect tab.is_visible("Take a bite") and text_of(tab, ".best") == ""
}

test "a press on the tongue takes over from the bandleader" {
  set_time_limit(120s)
  tab = open_game()
  tab.set_frame_rate(4)
  tab.click("Show me")
  tab.click(tongue)
  wait(4s)
  expect text_of(tab, "#playing") == "0 of 3 playing"
}

test "a round that's taken over from the bandleader sets no best time" {
  set_time_limit(120s)
  tab = open_game()
  take_over_at_once(tab)
  crowd_every_ring(tab)
  tab.set_frame_rate(4)
  expect becomes_true(4s, () => tab.is_visible("Full chorus!"))
  expect text_of(tab, ".best") == ""
}

test "the bandleader plays the encore after its own win, until a press on the tongue" {
  set_time_limit(120s)
  tab = watch_a_win("Jalapeño")
  tab.double_click("Encore")
  expect becomes_true(10s, () => scoreboard(tab).contains("Score 1"))
  expect text_of(tab, ".advice").starts_with("The bandleader")
  tab.click(tongue)
  expect text_of(tab, ".advice").starts_with("The dancers call for")
}

test "the encore is the player's after taking over a round and winning it" {
  set_time_limit(120s)
  tab = win_the_first_tongue(begin: take_over_at_once)
  tab.press("e")
  wait(700ms)
  expect text_of(tab, ".advice").starts_with("The dancers call for")
}
