import test_tabs { BrowserTab, becomes_true, css, wait }
import vectors { vec2 }
import ./playing {
  bite, drag, is_leader_playing, open_on_a_phone, scoreboard, spoon_onto, text_of, tongue,
  wait_for_the_chorus, wait_for_the_third_miss,
}

const old_times = `{"best_ticks":{"jalapeno":288,"cayenne":216}}`
const old_times_shown = "7.2 s | 5.0 s"
const cayenne = Pepper.cayenne.seats()

// Where in the flock each of the cayenne's herds comes from, and goes back to.
const pens = [vec2(360.0, 320.0), vec2(500.0, 320.0), vec2(385.0, 410.0), vec2(460.0, 390.0)]

fn open_cayenne(records: Str) -> BrowserTab {
  tab = open_on_a_phone("Cayenne")
  tab.store(:local, "records", records)
  tab.reload()
  tab.set_frame_rate(10)
  tab.click("Cayenne")
  tab
}

fn win_and_take_the_encore(tab: BrowserTab) {
  bite(tab)
  for i in [2, 0, 1, 3] { drag(tab, pens[i], cayenne[i].ring().center) }
  wait_for_the_chorus(tab)
  tab.press("e")
}

// Does what the band's list says, until the score is this.
fn answer_until(tab: BrowserTab, score: Int) {
  var tries = 0
  while not scoreboard(tab).contains("Score {score}") {
    expect scoreboard(tab).ends_with("Misses 0/3")
    (cues, captions) = (tab.texts(css(".cue")), tab.texts(css(".caption")))
    if captions[3] == "Numb" {
      drag(tab, cayenne[3].ring().center, pens[3])
    } else if cues.find("Stop") is some(i) {
      drag(tab, cayenne[i].ring().center, pens[i])
    } else if cues.find("Join") is some(i) and captions[i] != "Resting" {
      drag(tab, pens[(i + tries) % 4], cayenne[i].ring().center)
      tries += 1
    }

    wait(600ms)
  }
}

fn end_with_yogurt(tab: BrowserTab) {
  for y in [260.0, 350.0, 440.0, 560.0, 650.0, 810.0] {
    for x in [200.0, 300.0, 390.0, 470.0, 560.0, 660.0] { spoon_onto(tab, vec2(x, y)) }
  }

  expect becomes_true(3s, () => tab.is_visible("Too much yogurt"))
}

test "a best score is saved as it's beaten, beside the times that an older game saved"
    with test_tabs {
  set_time_limit(300s)
  tab = open_cayenne(old_times)
  expect text_of(tab, ".best, .best-encore") == old_times_shown
  win_and_take_the_encore(tab)
  answer_until(tab, 3)
  wait(1s)
  tab.reload()
  expect text_of(tab, ".best, .best-encore") == "{old_times_shown} | Encore 3"
}

fn with_best_score(score: Int) -> Text {
  old_times.replace("}}", `},"best_scores":{"cayenne":` + "{score}" + "}}")
}

test "a later encore of 2 leaves a best of 3" with test_tabs {
  set_time_limit(300s)
  tab = open_cayenne(with_best_score(3))
  win_and_take_the_encore(tab)
  answer_until(tab, 2)
  end_with_yogurt(tab)
  expect text_of(tab, ".banner p") == "Score 2, best 3"
  expect tab.stored(:local, "records") == with_best_score(3)
}

test "the bandleader's encore sets no best score, even if it's taken over" with test_tabs {
  set_time_limit(300s)
  tab = open_cayenne(with_best_score(3))
  tab.set_frame_rate(4)
  tab.click("Show me")
  wait_for_the_chorus(tab)
  tab.click("Encore")
  expect becomes_true(120s, () => scoreboard(tab).contains("Score 6"))
  expect becomes_true(20s, () => text_of(tab, ".advice").starts_with("That's the call!"))
  tab.click(tongue)
  expect becomes_true(3s, () => scoreboard(tab).contains("Score 7"))
  expect text_of(tab, ".best, .best-encore") == "{old_times_shown} | Encore 3"
  expect tab.stored(:local, "records") == with_best_score(3)
}

test "the best of a round's encores is the highest of their own scores, and its time stays"
    with test_tabs {
  set_time_limit(600s)
  tab = open_cayenne("\{}")
  win_and_take_the_encore(tab)
  time = text_of(tab, ".best")
  expect time.ends_with(" s")
  for (score, best) in [(3, 3), (2, 3), (4, 4)] {
    answer_until(tab, score)
    tab.press("w")
    wait_for_the_third_miss(tab)
    expect text_of(tab, ".banner p") == "Score {score}, best {best}"
    tab.set_frame_rate(10)
    tab.click("Encore again")
  }

  tab.reload()
  expect text_of(tab, ".best, .best-encore") == "{time} | Encore 4"
}

test "the bandleader plays after a double click on Encore again, which sets no best even if taken over"
    with test_tabs {
  set_time_limit(600s)
  tab = open_cayenne(old_times)
  tab.set_frame_rate(4)
  tab.click("Show me")
  wait_for_the_chorus(tab)
  tab.click("Encore")
  wait_for_the_third_miss(tab)
  tab.double_click("Encore again")
  expect scoreboard(tab) == "Call 1 | 60 beats left | Score 0 | Misses 0/3"
  expect is_leader_playing(tab)
  expect becomes_true(30s, () => scoreboard(tab).contains("Score 1"))
  expect becomes_true(30s, () => text_of(tab, ".advice").starts_with("That's the call!"))
  tab.click(tongue)
  expect becomes_true(3s, () => scoreboard(tab).contains("Score 2"))
  expect not is_leader_playing(tab)
  expect text_of(tab, ".best, .best-encore") == old_times_shown
  expect tab.stored(:local, "records") == old_times
}
