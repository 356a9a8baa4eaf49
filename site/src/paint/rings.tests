import test_tabs { BrowserTab, becomes_true, wait }
import ../pepper { Pepper }
import ../plane { Circle }
import ../playing { bite, color_at, drag, dye_gap, open_game, text_of }

with test_tabs

// How far in from a ring's edge each part is.
const rim = 3.0
const motif = 14.0

const full_marigold = (255, 176, 18)
const cold_ash = (98, 107, 150)

// Sparks hide or redden much of a ring, so this looks all the way round for five points in the dye.
// One beat of fading makes a gap of 90.
fn shows(tab: BrowserTab, ring: Circle, inset: F64, dye: (Int, Int, Int)) -> Bool {
  var matches = 0
  for i in 0..97 {
    point = ring.center + direction(F64(i * 37) / 97.0) * (ring.radius - inset)
    if dye_gap(tab, point, dye) <= 24 { matches += 1 }
    if matches == 5 { return true }
  }

  false
}

test "a long-lasting drum, bell or whistle turns from marigold to ash over its last four beats" {
  set_time_limit(300s)
  (index, herd) = each((0, vec2(430.0, 580.0)), (1, vec2(380.0, 470.0)), (2, vec2(490.0, 480.0)))
  ring = Pepper.jalapeno.seats()[index].ring()
  caption = ".roster li:nth-child({index + 1}) .caption"
  tab = open_game()
  bite(tab)
  drag(tab, herd, ring.center)

  // It takes up to a minute to tire, which is quicker to paint in a few small frames.
  tab.resize(320, 568)
  tab.set_frame_rate(4)
  expect becomes_true(60s, () => text_of(tab, caption) == "5 beats")
  tab.resize(1280, 800)
  tab.set_frame_rate(10)
  expect becomes_true(1s, () => text_of(tab, caption) == "4 beats")

  for (words, dye) in [
    ("4 beats", full_marigold),
    ("Fading: 3", (216, 159, 51)),
    ("Fading: 2", (177, 142, 84)),
    ("Fading: 1", (137, 124, 117)),
    ("Numb", cold_ash),
  ] {
    expect text_of(tab, caption) == words
    expect shows(tab, ring, rim, dye)
    wait(600ms)
  }

  // The motif can only be made out once the sparks have gone.
  tab.click("Water")
  wait(1200ms)
  expect text_of(tab, caption) == "Resting"
  expect shows(tab, ring, rim, cold_ash) and shows(tab, ring, motif, cold_ash)
  wait(1500ms)
  expect shows(tab, ring, rim, full_marigold) and shows(tab, ring, motif, full_marigold)
}

test "on a phone, there's cloth between the tags of the ghost pepper's top two rings" {
  set_time_limit(120s)
  (width, height) = each((390, 800), (320, 568))
  tab = open_game()
  tab.resize(width, height)
  tab.click("Ghost pepper")
  bite(tab)

  // Cloth is bluer than a tag's patch, and than its letters.
  for x in [415.0, 430.0, 445.0] {
    color = color_at(tab, vec2(x, 345.0))
    expect color.b - color.r > 45
  }
}
