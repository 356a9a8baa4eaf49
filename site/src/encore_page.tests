// The encore and Encore again, played on the page.
import test_tabs { BrowserTab, becomes_true, css, wait }
import ./pepper { Pepper }
import ./playing {
  bite, drag, open_on_a_phone, scoreboard, shows_herd, spoon_onto_the_ghosts_herds, text_of, tongue,
  wait_for_the_chorus, wait_for_the_third_miss, watch_a_win, whistle_caption, win_the_first_tongue,
}

with test_tabs

test "E starts the encore only from the chorus's sign, and the keys work at once" {
  set_time_limit(120s)
  tab = win_the_first_tongue(begin: fresh => {
    fresh.press("e")
    bite(fresh)
    fresh.press("e")
  })

  for key in ["p", "e", "p"] { tab.press(key) }
  wait(2s)
  expect scoreboard(tab) == "" and text_of(tab, ".caption") == "In chorus | In chorus | In chorus"

  tab.press_in("Start over", "e")
  expect scoreboard(tab) == "Call 1 | 60 beats left | Score 0 | Misses 0/3"
  expect text_of(tab, ".caption, #sparks") == "96 beats | 80 beats | 64 beats | 1,000 sparks"
  expect tab.is_focused(tongue) and not tab.is_visible(css(".banner"))
  wait(1900ms)
  tab.press("e")
  expect text_of(tab, ".beats, li:first-child .caption") == "58 beats left | 93 beats"
}

test "an encore that starts between beats announces call 1, whose beats count down to the last" {
  set_time_limit(300s)
  tab = win_the_first_tongue()

  // The chorus is won just before a beat, and a beat is 0.6 seconds.
  wait(200ms)
  tab.press("e")
  for _ in 0..4 {
    expect text_of(tab, ".advice, .beats") == "60 beats left | Here comes call 1."
    wait(100ms)
  }

  wait(100ms)
  expect text_of(tab, ".advice").starts_with("The dancers call for")
  tab.press("w")
  tab.set_frame_rate(4)
  expect becomes_true(40s, () => text_of(tab, ".beats") == "2 beats left")
  expect becomes_true(1s, () => text_of(tab, ".beats") != "2 beats left")
  expect text_of(tab, ".beats") == "1 beat left"
}

fn wait_for_call(tab: BrowserTab, number: Int) {
  expect becomes_true(1s, () => scoreboard(tab).starts_with("Call {number} "))
}

test "silence misses three calls, however long the pauses, and then nothing scores" {
  set_time_limit(300s)
  tab = win_the_first_tongue()
  tab.click("Encore")
  tab.click("Water")
  tab.set_frame_rate(4)

  // A beat is 0.6 seconds, and the first call comes within one.
  wait(35500ms)
  before = scoreboard(tab)
  expect before.starts_with("Call 1 ")
  for (stop, carry_on) in [("p", "p"), ("?", "escape")] {
    tab.press(stop)
    wait(3s)
    tab.press(carry_on)
  }

  expect scoreboard(tab) == before
  wait(500ms)
  wait_for_call(tab, 2)
  expect scoreboard(tab) == "Call 2 | 57 beats left | Score 0 | Misses 1/3"
  wait(33500ms)
  wait_for_call(tab, 3)
  expect scoreboard(tab) == "Call 3 | 54 beats left | Score 0 | Misses 2/3"
  wait(31750ms)
  expect not tab.is_visible(css(".banner"))
  wait(1s)
  expect text_of(tab, ".banner :is(h2, p), .scoreboard") == "Encore over | Score 0, best 0"
  tab.click("Try again")
  expect tab.is_visible("Take a bite") and not tab.is_visible(css(".banner"))
}

test "too much yogurt ends an encore, or withdraws the offer of one" {
  set_time_limit(120s)
  is_taken = each(false, true)
  tab = watch_a_win("Ghost pepper")
  expect tab.is_visible("Encore")
  if is_taken { tab.press("e") }
  spoon_onto_the_ghosts_herds(tab)
  tab.press("e")
  expect text_of(tab, ".banner :is(h2, button), .scoreboard")
    == if is_taken { "Too much yogurt | Try again" } else { "Full chorus! | Your turn" }
}

test "each encore draws its calls afresh" {
  set_time_limit(120s)
  tab = open_on_a_phone("Piri-piri")
  var first_calls = Set<Text>()
  for _ in 0..3 {
    tab.click("Show me")
    wait_for_the_chorus(tab)
    tab.press("e")
    wait(750ms)
    first_calls.add(text_of(tab, ".cue"))
  }

  expect first_calls.size > 1
}

test "E on Encore over brings the herds back for call 1, and the keys work at once" {
  set_time_limit(300s)
  tab = win_the_first_tongue()
  tab.click("Encore")
  tab.click("Water")
  wait_for_the_third_miss(tab)
  expect text_of(tab, ".banner button") == "Encore again | Try again"
  expect text_of(tab, ".advice").contains("Encore again")
  for keys in [["p", "e", "p"], ["?", "e", "escape"]] {
    for key in keys { tab.press(key) }
    expect tab.is_visible("Encore over") and scoreboard(tab) == ""
  }

  // The third miss came on this beat, so the first call comes at once.
  tab.set_frame_rate(10)
  tab.press_in("Start over", "e")
  expect scoreboard(tab) == "Call 1 | 60 beats left | Score 0 | Misses 0/3"
  wait(2400ms)
  tab.press("e")
  expect scoreboard(tab) == "Call 1 | 56 beats left | Score 0 | Misses 0/3"
  expect text_of(tab, "#playing, #sparks") == "3 of 3 playing | 1,000 sparks"
  expect Pepper.jalapeno.seats().all(seat => shows_herd(tab, seat.ring().center))

  // The hand is still on the whistle, where its last drag ended.
  for key in ["space", "down"] { tab.key_down(key) }
  wait(600ms)
  for key in ["down", "space"] { tab.key_up(key) }
  wait(600ms)
  expect text_of(tab, ".is-playing b") == "Big drum | Iron bell"
}

test "after Encore again, a whistle that was numb rings for six beats, and fades for four" {
  set_time_limit(300s)
  tab = watch_a_win("Cayenne")
  tab.click("Encore")
  tab.click(tongue)
  wait_for_the_third_miss(tab)
  expect whistle_caption(tab) == "Numb"
  tab.click("Encore again")
  expect tab.is_focused(tongue)
  tab.click(tongue)
  expect becomes_true(1s, () => whistle_caption(tab) == "10 beats")
  var captions = List<Text>()
  for _ in 0..26 {
    if captions.last() != whistle_caption(tab) { captions.push(whistle_caption(tab)) }
    wait(250ms)
  }

  expect captions == [
    "10 beats", "9 beats", "8 beats", "7 beats", "6 beats", "5 beats", "Fading: 4", "Fading: 3",
    "Fading: 2", "Fading: 1", "Numb",
  ]
}

test "each Encore again has the herds that won the chorus, new calls, and the bandleader back" {
  set_time_limit(600s)
  drum = Pepper.piri_piri.seats()[0].ring().center
  tab = watch_a_win("Piri-piri")
  tab.set_frame_rate(10)
  drag(tab, drum, Pepper.piri_piri.bite_point())
  tab.click("Encore")
  expect not shows_herd(tab, drum)

  var calls = Set<Text>()
  for _ in 0..2 {
    tab.click(tongue)
    tab.press("w")
    wait_for_the_third_miss(tab)
    tab.click("Encore again")
    wait(500ms)
    expect shows_herd(tab, drum) and text_of(tab, "#playing") == "5 of 5 playing"
    calls.add(text_of(tab, ".cue"))
    expect becomes_true(60s, () => scoreboard(tab).starts_with("Call 4 "))
    expect scoreboard(tab).ends_with("Score 3 | Misses 0/3")
    expect becomes_true(1s, () => tab.count(css(".cue:is(.join, .play_on)")) == 5)
  }

  expect calls.size == 2
}
