import test_tabs { BrowserTab, wait }
import vectors { vec2 }
import ../playing { big_drum, bite, color_at, drag, lower_flock, open_game }

with test_tabs

// The red in a few pixels of the big drum's sunburst.
fn drum_pose(tab: BrowserTab) -> List<Int> {
  [-12.0, -6.0, 0.0, 6.0].map(x => color_at(tab, big_drum + vec2(x, -48.0)).r)
}

test "a ring is marigold, and stays still until it's crowded, when it glows and spins" {
  set_time_limit(120s)
  tab = open_game()
  rim = color_at(tab, big_drum + vec2(59.0, 0.0))
  expect (rim.r, rim.g, rim.b) == (255, 176, 18)
  beside = big_drum + vec2(80.0, 0.0)
  resting = drum_pose(tab)
  wait(200ms)
  expect drum_pose(tab) == resting and color_at(tab, beside).g < 75

  bite(tab)
  drag(tab, lower_flock, big_drum)
  wait(700ms)
  expect drum_pose(tab) != resting and color_at(tab, beside).g > 75
}
