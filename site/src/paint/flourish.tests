import test_tabs { BrowserTab, becomes_true, wait }
import ../playing { dye_gap, scoreboard, watch_a_win }

with test_tabs

const green = (94, 224, 138)

// Petals fly straight out from the word. No ring, and so no green hoop, lies level with it.
fn shows_petals(tab: BrowserTab) -> Bool {
  List.filled_by(20, i => 140.0 + 10.0 * F64(i)).any(away => {
    [-away, away].any(across => dye_gap(tab, center + vec2(across, 0.0), green) == 0)
  })
}

test "an answer always gets its Bravo, and a burst of petals unless motion is reduced" {
  set_time_limit(120s)
  is_reduced = each(false, true)
  tab = watch_a_win("Jalapeño")
  tab.set_reduced_motion(is_reduced)
  tab.press("e")
  tab.set_frame_rate(10)
  expect becomes_true(15s, () => scoreboard(tab).contains("Score 1"))
  wait(100ms)

  // This is on the patch behind the word.
  expect dye_gap(tab, center - vec2(0.0, 24.0), green) == 0
  expect shows_petals(tab) == not is_reduced
}
