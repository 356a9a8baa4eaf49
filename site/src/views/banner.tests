import test_tabs { BrowserTab, becomes_true, css, wait }
import vectors { vec2 }
import ../playing { big_drum, bite, color_at, crowd_every_ring, open_game, spoon_onto, text_of }

with test_tabs

// An unlit hem has dark gaps between its dots.
fn is_hem_lit(tab: BrowserTab, x: F64) -> Bool {
  [190.0, 196.0, 202.0].all(y => color_at(tab, vec2(x, y)).r == 255)
}

test "three drags win the first tongue, whose time is shown and kept" {
  set_time_limit(120s)
  tab = open_game()
  bite(tab)
  crowd_every_ring(tab)
  wait(500ms)
  expect text_of(tab, ".advice") == "That's everyone! Hold it for one bar."
  expect not tab.is_visible(css(".banner"))
  expect is_hem_lit(tab, 779.0) and not is_hem_lit(tab, 81.0)

  // The last ring joins on the beat at 4.8 seconds, and a bar takes 2.4.
  expect becomes_true(3s, () => tab.is_visible("Full chorus!"))
  wait(500ms)
  spoon_onto(tab, big_drum)
  expect text_of(tab, ".banner p") == "7.2 s, with 1,000 sparks" and is_hem_lit(tab, 81.0)

  tab.click("Next: Cayenne")
  expect text_of(tab, "#playing") == "0 of 4 playing" and not tab.is_visible(css(".banner"))
  tab.reload()
  expect text_of(tab, "button:has(.best)") == "Jalapeño Palm-wine for 3 7.2 s"
}

test "a round that's running short can still be won, and sets a best time" {
  set_time_limit(120s)
  tab = open_game()
  bite(tab)
  crowd_every_ring(tab)

  // Before the last ring can join, this puts out the rest of the flock and some of each herd.
  for x in [335.0, 430.0, 525.0] {
    for y in [410.0, 485.0, 560.0, 635.0] { spoon_onto(tab, vec2(x, y)) }
  }

  for rim in [vec2(430.0, 730.0), vec2(290.0, 290.0), vec2(570.0, 290.0)] { spoon_onto(tab, rim) }
  wait(200ms)
  expect text_of(tab, ".running-short").starts_with("Only ")
  wait(300ms)
  expect text_of(tab, ".advice") == "That's everyone! Hold it for one bar."
  expect becomes_true(3s, () => tab.is_visible("Full chorus!"))
  expect text_of(tab, ".best") == "7.2 s" and not tab.is_visible(css(".running-short"))
}

test "a win replaces only a slower time, and keeps what another tab saved meanwhile" {
  set_time_limit(120s)
  (earlier_ticks, best) = each((240, "6.0 s"), (400, "7.2 s"))
  tab = open_game()
  bite(tab)
  tab.store(:local, "records", `{"best_ticks":{"ghost":1056,"jalapeno":` + "{earlier_ticks}" + `}}`)
  crowd_every_ring(tab)
  tab.set_frame_rate(4)
  expect becomes_true(4s, () => tab.is_visible("Full chorus!"))
  tab.reload()
  expect text_of(tab, ".best") == "{best} | 20.0 s"
}

test "the page says when yogurt has left too few sparks, and offers another try" {
  set_time_limit(120s)
  tab = open_game()
  tab.click("Ghost pepper")
  bite(tab)
  for (x, y) in [(370.0, 620.0), (490.0, 620.0), (370.0, 740.0), (490.0, 740.0)] {
    spoon_onto(tab, vec2(x, y))
  }

  expect text_of(tab, ".banner p")
    == "The band needs 590 sparks, and has {text_of(tab, "#sparks b")}."
  tab.click("Try again")
  expect tab.is_visible("Take a bite") and not tab.is_visible(css(".banner"))
}
