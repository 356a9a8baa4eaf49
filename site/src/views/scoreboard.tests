import test_tabs { BrowserTab, becomes_true, css, wait }
import vectors { vec2 }
import ../pepper { Pepper }
import ../playing {
  bite, on_screen, open_on_a_phone, scoreboard, spoon_onto, take_over_at_once, text_of, tongue,
  wait_for_the_chorus, wait_for_the_third_miss, watch_a_win, win_the_first_tongue,
}

with test_tabs

test "E starts the encore only from the chorus's sign, and the keys work at once" {
  set_time_limit(120s)
  tab = win_the_first_tongue(begin: fresh => {
    fresh.press("e")
    bite(fresh)
    fresh.press("e")
  })

  for key in ["p", "e", "p"] { tab.press(key) }
  wait(2s)
  expect scoreboard(tab) == "" and text_of(tab, ".caption") == "In chorus | In chorus | In chorus"

  tab.press_in("Start over", "e")
  expect scoreboard(tab) == "Call 1 | 60 beats left | Score 0 | Misses 0/3"
  expect text_of(tab, ".caption, #sparks") == "96 beats | 80 beats | 64 beats | 1,000 sparks"
  expect tab.is_focused(tongue) and not tab.is_visible(css(".banner"))
  wait(1900ms)
  tab.press("e")
  expect text_of(tab, ".beats, li:first-child .caption") == "58 beats left | 93 beats"
}

fn wait_for_call(tab: BrowserTab, number: Int) {
  expect becomes_true(1s, () => scoreboard(tab).starts_with("Call {number} "))
}

test "silence misses three calls, however long the pauses, and then nothing scores" {
  set_time_limit(300s)
  tab = win_the_first_tongue()
  tab.click("Encore")
  tab.click("Water")
  tab.set_frame_rate(4)

  // A beat is 0.6 seconds, and the first call comes within one.
  wait(35500ms)
  before = scoreboard(tab)
  expect before.starts_with("Call 1 ")
  for (stop, carry_on) in [("p", "p"), ("?", "escape")] {
    tab.press(stop)
    wait(3s)
    tab.press(carry_on)
  }

  expect scoreboard(tab) == before
  wait(500ms)
  wait_for_call(tab, 2)
  expect scoreboard(tab) == "Call 2 | 57 beats left | Score 0 | Misses 1/3"
  wait(33500ms)
  wait_for_call(tab, 3)
  expect scoreboard(tab) == "Call 3 | 54 beats left | Score 0 | Misses 2/3"
  wait(31750ms)
  expect not tab.is_visible(css(".banner"))
  wait(1s)
  expect text_of(tab, ".banner :is(h2, p), .scoreboard") == "Encore over | Score 0, best 0"
  tab.click("Try again")
  expect tab.is_visible("Take a bite") and not tab.is_visible(css(".banner"))
}

fn spoon_onto_the_ghosts_herds(tab: BrowserTab) {
  for seat in Pepper.ghost.seats()[..5] { spoon_onto(tab, seat.ring().center) }
}

test "too much yogurt ends an encore, or withdraws the offer of one" {
  set_time_limit(120s)
  is_taken = each(false, true)
  tab = watch_a_win("Ghost pepper")
  expect tab.is_visible("Encore")
  if is_taken { tab.press("e") }
  spoon_onto_the_ghosts_herds(tab)
  tab.press("e")
  expect text_of(tab, ".banner :is(h2, button), .scoreboard")
    == if is_taken { "Too much yogurt | Try again" } else { "Full chorus! | Your turn" }
}

test "the bandleader plays the encore after its own win, until a press on the tongue" {
  set_time_limit(120s)
  tab = watch_a_win("Jalapeño")
  tab.double_click("Encore")
  expect becomes_true(10s, () => scoreboard(tab).contains("Score 1"))
  expect text_of(tab, ".advice").starts_with("The bandleader")
  tab.click(tongue)
  expect text_of(tab, ".advice").starts_with("The dancers call for")
}

test "the encore is the player's after taking over a round and winning it" {
  set_time_limit(120s)
  tab = win_the_first_tongue(begin: take_over_at_once)
  tab.press("e")
  wait(700ms)
  expect text_of(tab, ".advice").starts_with("The dancers call for")
}

// Whether it's all in the window, and above the tongue's root, which no ring passes.
fn is_on_the_lips(tab: BrowserTab, selector: Str, width: Int) -> Bool {
  box = tab.bounding_box(css(selector))
  root = tab.bounding_box(tongue).y + on_screen(tab, vec2(0.0, 190.0)).y
  fits_across = box.x >= 0.0 and box.x + box.width <= F64(width)
  fits_across
    and box.y >= 0.0
    and box.y + box.height <= root
    and not tab.overflows_horizontally(css(selector))
}

fn misfits(tab: BrowserTab, selector: Str) -> List<(Int, Int)> {
  [(320, 568), (568, 320), (390, 800), (500, 800), (844, 390), (1093, 500), (1280, 800)].filter(
    ((width, height)) => {
      tab.resize(width, height)
      tab.scroll_by(tongue, 0.0, -2000.0)
      wait(500ms)
      box = tab.bounding_box(tongue)
      box.y < 0.0 or box.y + box.height > F64(height) or not is_on_the_lips(tab, selector, width)
    }
  )
}

test "the scoreboard and the signs are in view with the whole tongue, and cover no ring" {
  set_time_limit(120s)
  tab = watch_a_win("Ghost pepper")
  expect misfits(tab, ".banner") == []
  tab.press("e")
  expect misfits(tab, ".scoreboard") == []
  tab.press("p")
  expect misfits(tab, ".scoreboard") == [] and misfits(tab, ".banner") == []
  expect not tab.bounding_box(css(".banner")).overlaps(tab.bounding_box(css(".scoreboard")))
}

test "Encore over fits with both buttons, until yogurt withdraws Encore again" {
  set_time_limit(300s)
  tab = watch_a_win("Ghost pepper")
  tab.store(:local, "records", `{"best_scores":{"ghost":20}}`)
  tab.press("e")
  tab.click(tongue)
  wait_for_the_third_miss(tab)
  expect text_of(tab, ".banner :is(h2, p, button)")
    == "Encore over | Score 0, best 20 | Encore again | Try again"
  for part in [".banner", ".banner p", ".banner .encore", ".banner .primary"] {
    expect misfits(tab, part) == []
  }

  spoon_onto_the_ghosts_herds(tab)
  tab.press("e")
  expect text_of(tab, ".banner :is(h2, button), .scoreboard") == "Encore over | Try again"
}

test "an encore brings its scoreboard into view on a phone that has been scrolled" {
  set_time_limit(120s)
  tab = watch_a_win("Jalapeño")
  tab.scroll_by("Water", 0.0, 200.0)
  wait(500ms)
  expect tab.bounding_box(tongue).y < -100.0
  tab.press("e")
  wait(500ms)
  expect is_on_the_lips(tab, ".scoreboard", 320)
}

test "each encore draws its calls afresh" {
  set_time_limit(120s)
  tab = open_on_a_phone("Piri-piri")
  var first_calls = Set<Text>()
  for _ in 0..3 {
    tab.click("Show me")
    wait_for_the_chorus(tab)
    tab.press("e")
    wait(750ms)
    first_calls.add(text_of(tab, ".cue"))
  }

  expect first_calls.size > 1
}
