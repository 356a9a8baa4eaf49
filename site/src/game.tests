import test_tabs { becomes_true, css, wait }
import ./playing {
  drag, scoreboard, shows_herd, text_of, tongue, wait_for_the_third_miss, watch_a_win,
  whistle_caption, win_the_first_tongue,
}

with test_tabs

test "E on Encore over brings the herds back for call 1, and the keys work at once" {
  set_time_limit(300s)
  tab = win_the_first_tongue()
  tab.click("Encore")
  tab.click("Water")
  wait_for_the_third_miss(tab)
  expect text_of(tab, ".banner button") == "Encore again | Try again"
  expect text_of(tab, ".advice").contains("Encore again")
  for keys in [["p", "e", "p"], ["?", "e", "escape"]] {
    for key in keys { tab.press(key) }
    expect tab.is_visible("Encore over") and scoreboard(tab) == ""
  }

  // The third miss came on this beat, so the first call comes at once.
  tab.set_frame_rate(10)
  tab.press_in("Start over", "e")
  expect scoreboard(tab) == "Call 1 | 60 beats left | Score 0 | Misses 0/3"
  wait(2400ms)
  tab.press("e")
  expect scoreboard(tab) == "Call 1 | 56 beats left | Score 0 | Misses 0/3"
  expect text_of(tab, "#playing, #sparks") == "3 of 3 playing | 1,000 sparks"
  expect Pepper.jalapeno.seats().all(seat => shows_herd(tab, seat.ring().center))

  // The hand is still on the whistle, where its last drag ended.
  for key in ["space", "down"] { tab.key_down(key) }
  wait(600ms)
  for key in ["down", "space"] { tab.key_up(key) }
  wait(600ms)
  expect text_of(tab, ".is-playing b") == "Big drum | Iron bell"
}

test "after Encore again, a whistle that was numb rings for six beats, and fades for four" {
  set_time_limit(300s)
  tab = watch_a_win("Cayenne")
  tab.click("Encore")
  tab.click(tongue)
  wait_for_the_third_miss(tab)
  expect whistle_caption(tab) == "Numb"
  tab.click("Encore again")
  expect tab.is_focused(tongue)
  tab.click(tongue)
  expect becomes_true(1s, () => whistle_caption(tab) == "10 beats")
  var captions = List<Text>()
  for _ in 0..26 {
    if captions.last() != whistle_caption(tab) { captions.push(whistle_caption(tab)) }
    wait(250ms)
  }

  expect captions == [
    "10 beats", "9 beats", "8 beats", "7 beats", "6 beats", "5 beats", "Fading: 4", "Fading: 3",
    "Fading: 2", "Fading: 1", "Numb",
  ]
}

test "each Encore again has the herds that won the chorus, new calls, and the bandleader back" {
  set_time_limit(600s)
  drum = Pepper.piri_piri.seats()[0].ring().center
  tab = watch_a_win("Piri-piri")
  tab.set_frame_rate(10)
  drag(tab, drum, Pepper.piri_piri.bite_point())
  tab.click("Encore")
  expect not shows_herd(tab, drum)

  var calls = Set<Text>()
  for _ in 0..2 {
    tab.click(tongue)
    tab.press("w")
    wait_for_the_third_miss(tab)
    tab.click("Encore again")
    wait(500ms)
    expect shows_herd(tab, drum) and text_of(tab, "#playing") == "5 of 5 playing"
    calls.add(text_of(tab, ".cue"))
    expect becomes_true(60s, () => scoreboard(tab).starts_with("Call 4 "))
    expect scoreboard(tab).ends_with("Score 3 | Misses 0/3")
    expect becomes_true(1s, () => tab.count(css(".cue:is(.join, .play_on)")) == 5)
  }

  expect calls.size == 2
}
