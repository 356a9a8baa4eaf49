import test_tabs { BrowserTab, css, wait }
import vectors { vec2 }
import ./playing {
  big_drum, bite, drag, lower_flock, open_game, spoon_onto, text_of, tongue, watch_a_win,
}

with test_tabs

test "the roster lists each alarm's need, and follows the one that's set off" {
  set_time_limit(120s)
  tab = open_game()
  expect text_of(tab, ".roster li") == "Big drum 0 / 110 | Iron bell 0 / 100 | Tin whistle 0 / 100"
  expect text_of(tab, ".roster p") == "0 of 3 playing | 0 sparks | 310 needed"
  bite(tab)
  drag(tab, lower_flock, big_drum)
  wait(700ms)
  expect text_of(tab, ".roster p") == "1 of 3 playing | 1,000 sparks | 310 needed"
  expect text_of(tab, ".is-playing b") == "Big drum"
}

test "another pepper gets a clean tongue, but a click on the same one changes nothing" {
  set_time_limit(120s)
  tab = open_game()
  bite(tab)
  tab.click("Jalapeño")
  expect text_of(tab, "#sparks") == "1,000 sparks"
  tab.click("Ghost pepper")
  expect text_of(tab, ".roster p") == "0 of 8 playing | 0 sparks | 590 needed"
  bite(tab)
  expect text_of(tab, "#sparks") == "1,000 sparks"
}

fn spoon_twice_onto_the_ghost_flock(tab: BrowserTab) {
  for x in [430.0, 520.0] { spoon_onto(tab, vec2(x, 680.0)) }
  wait(600ms)
}

test "two spoonfuls bring a warning that agrees with the count of sparks, until you start over" {
  set_time_limit(120s)
  tab = open_game()
  tab.click("Ghost pepper")
  bite(tab)
  tab.click("Yogurt")
  expect text_of(tab, ".advice").ends_with(" Sparks to spare: 410.")
  tab.click("Yogurt")

  spoon_twice_onto_the_ghost_flock(tab)
  left = text_of(tab, "#sparks b").to_int() else panic("fewer than 1,000 has no comma")
  expect 650 < left < 750
  expect text_of(tab, ".running-short").starts_with("Only {left - 590} sparks to spare, so")

  tab.click("Start over")
  bite(tab)
  expect text_of(tab, ".advice").starts_with("The whole band!")
  expect not tab.is_visible(css(".running-short"))
}

test "in an encore, the advice passes over the numb rings that the list tells to stay out" {
  set_time_limit(120s)
  tab = watch_a_win("Ghost pepper")
  tab.press("e")
  tab.click(tongue)
  wait(7s)
  expect tab.count(css(".is-numb")) == 4 and tab.is_visible(css(".is-numb .stay_out"))
  start: Text = match tab.texts(css(".is-numb:has(.join) b")).first() {
    some(name) => "{name}: numb!"
    none => "The dancers call for: "
  }

  expect text_of(tab, ".advice").starts_with(start)
}

test "the longest advice and the warning fit their panel, which leaves the tongue uncovered" {
  set_time_limit(120s)
  (width, height) = each((320, 568), (568, 320), (1280, 800))
  tab = open_game()
  tab.resize(width, height)
  tab.click("Ghost pepper")
  bite(tab)
  usual_height = tab.bounding_box(css(".advice")).height
  tab.press("y")
  expect tab.bounding_box(css(".advice", showing: "Sparks to spare")).height == usual_height
  tab.press("y")

  spoon_twice_onto_the_ghost_flock(tab)
  warning = tab.bounding_box(css(".running-short"))
  expect warning.height == usual_height and not warning.overlaps(tab.bounding_box(tongue))
}

test "the whole tongue is in view on any screen" {
  set_time_limit(120s)
  tab = open_game()
  for (width, height) in [
    (320, 568), (390, 800), (844, 390), (820, 1100), (1024, 768), (1093, 500), (1920, 1080),
  ] {
    tab.resize(width, height)
    box = tab.bounding_box(tongue)
    expect box.width > 300.0 and box.y >= 0.0 and box.y + box.height <= F64(height)
    expect not tab.overflows_horizontally(css("html"))
  }
}

test "the tongue is in view in a window of any shape, on either side of each change of layout" {
  set_time_limit(120s)
  tab = open_game()
  tab.click("Ghost pepper")
  var misfits = List<(Int, Int)>()
  for width in [320, 480, 720, 721, 991, 992, 1280, 2560] {
    for height in [320, 480, 600, 768, 1440] {
      tab.resize(width, height)
      box = tab.bounding_box(tongue)
      fits_across = box.x >= 0.0 and box.x + box.width <= F64(width)
      fits_down = box.y >= 0.0 and box.y + box.height <= F64(height)
      if not (fits_across and fits_down) { misfits.push((width, height)) }
    }
  }

  expect misfits == []
}

test "on a phone, choosing a pepper brings the tongue back into view" {
  set_time_limit(120s)
  tab = open_game()
  tab.resize(390, 700)
  tab.click("Ghost pepper")
  expect tab.bounding_box(tongue).y >= 0.0
}

test "nothing that a person does at random breaks the page" {
  set_time_limit(300s)
  tab = open_game()
  tab.set_frame_rate(2)
  tab.run_random_steps(30)
}
