import test_tabs { BrowserTab, css, wait }
import vectors { vec2 }
import ../playing {
  on_screen, spoon_onto_the_ghosts_herds, text_of, tongue, wait_for_the_third_miss, watch_a_win,
}

with test_tabs

// Whether it's all in the window, and above the tongue's root, which no ring passes.
fn is_on_the_lips(tab: BrowserTab, selector: Str, width: Int) -> Bool {
  box = tab.bounding_box(css(selector))
  root = tab.bounding_box(tongue).y + on_screen(tab, vec2(0.0, 190.0)).y
  fits_across = box.x >= 0.0 and box.x + box.width <= F64(width)
  fits_across
    and box.y >= 0.0
    and box.y + box.height <= root
    and not tab.overflows_horizontally(css(selector))
}

fn misfits(tab: BrowserTab, selector: Str) -> List<(Int, Int)> {
  [(320, 568), (568, 320), (390, 800), (500, 800), (844, 390), (1093, 500), (1280, 800)].filter(
    ((width, height)) => {
      tab.resize(width, height)
      tab.scroll_by(tongue, 0.0, -2000.0)
      wait(500ms)
      box = tab.bounding_box(tongue)
      box.y < 0.0 or box.y + box.height > F64(height) or not is_on_the_lips(tab, selector, width)
    }
  )
}

test "the scoreboard and the signs are in view with the whole tongue, and cover no ring" {
  set_time_limit(120s)
  tab = watch_a_win("Ghost pepper")
  expect misfits(tab, ".banner") == []
  tab.press("e")
  expect misfits(tab, ".scoreboard") == []
  tab.press("p")
  expect misfits(tab, ".scoreboard") == [] and misfits(tab, ".banner") == []
  expect not tab.bounding_box(css(".banner")).overlaps(tab.bounding_box(css(".scoreboard")))
}

test "Encore over fits with both buttons, until yogurt withdraws Encore again" {
  set_time_limit(300s)
  tab = watch_a_win("Ghost pepper")
  tab.store(:local, "records", `{"best_scores":{"ghost":20}}`)
  tab.press("e")
  tab.click(tongue)
  wait_for_the_third_miss(tab)
  expect text_of(tab, ".banner :is(h2, p, button)")
    == "Encore over | Score 0, best 20 | Encore again | Try again"
  for part in [".banner", ".banner p", ".banner .encore", ".banner .primary"] {
    expect misfits(tab, part) == []
  }

  spoon_onto_the_ghosts_herds(tab)
  tab.press("e")
  expect text_of(tab, ".banner :is(h2, button), .scoreboard") == "Encore over | Try again"
}

test "an encore brings its scoreboard into view on a phone that has been scrolled" {
  set_time_limit(120s)
  tab = watch_a_win("Jalapeño")
  tab.scroll_by("Water", 0.0, 200.0)
  wait(500ms)
  expect tab.bounding_box(tongue).y < -100.0
  tab.press("e")
  wait(500ms)
  expect is_on_the_lips(tab, ".scoreboard", 320)
}
