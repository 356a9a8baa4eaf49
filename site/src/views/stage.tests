import test_tabs { BrowserTab, becomes_true, wait }
import vectors { vec2 }
import ../plane { direction }
import ../playing {
  big_drum, bite, color_at, drag, lower_flock, open_game, crowd_the_touchy_whistle, text_of,
  touchy_whistle, whistle_caption,
}

with test_tabs

// At rest, these twelve points are in the dark gaps between the rays of the big drum's sunburst.
fn has_drum_turned(tab: BrowserTab) -> Bool {
  gaps = List.filled_by(12, i => big_drum + direction((F64(i) + 0.5) / 12.0) * 47.0)

  // Sparks redden the rays, so the line is drawn halfway between a gap's green and a ray's.
  gaps.count(point => color_at(tab, point).g > 95) >= 6
}

test "a ring is marigold, and stays still until it's crowded, when it glows and spins" {
  set_time_limit(120s)
  tab = open_game()
  rim = color_at(tab, big_drum + vec2(59.0, 0.0))
  expect (rim.r, rim.g, rim.b) == (255, 176, 18)
  beside = big_drum + vec2(80.0, 0.0)
  bite(tab)
  wait(100ms)
  expect not has_drum_turned(tab) and color_at(tab, beside).g < 75

  drag(tab, lower_flock, big_drum)
  wait(700ms)

  // It turns by one ray in 300 ms, so it's back in its resting pose on every third frame.
  var turned_frames = 0
  for _ in 0..3 {
    wait(100ms)
    if has_drum_turned(tab) { turned_frames += 1 }
  }

  expect turned_frames == 2 and color_at(tab, beside).g > 75
}

// The green of the whistle's rim, which is 176 in marigold and 107 in ash. The glow of sparks
// reddens much of the rim, so this takes the greenest but one of several pixels.
fn rim_green(tab: BrowserTab) -> Int {
  points = List.filled_by(7, i => touchy_whistle + direction(F64(i) / 7.0) * 51.0)
  points.map(point => color_at(tab, point).g).sorted()[5]
}

// The red of the whistle's thorns while it's still, which is 228 when fresh and 98 in ash. This
// takes the middle one of nine, since a spark or the tag may cover a few.
fn thorn_red(tab: BrowserTab) -> Int {
  points = List.filled_by(9, i => touchy_whistle + direction(F64(4 * i + 1) / 36.0) * 69.0)
  points.map(point => color_at(tab, point).r).sorted()[4]
}

test "a ring that's rung too long fades, goes numb, and recovers once its sparks are led away" {
  set_time_limit(120s)
  tab = open_game()
  crowd_the_touchy_whistle(tab)
  expect becomes_true(5s, () => whistle_caption(tab) == "5 beats")
  expect rim_green(tab) > 165

  // With half of its beats left, its gauge runs down the right side and stops short of the left.
  expect color_at(tab, touchy_whistle + vec2(59.5, 0.0)).g > 140
  expect color_at(tab, touchy_whistle - vec2(59.5, 0.0)).g < 60

  expect becomes_true(5s, () => whistle_caption(tab) == "Fading: 2")
  expect 130 < rim_green(tab) < 145
  expect becomes_true(5s, () => whistle_caption(tab) == "Numb")
  expect rim_green(tab) < 110 and thorn_red(tab) == 98
  expect text_of(tab, ".advice").starts_with("Tin whistle: numb!")

  drag(tab, touchy_whistle, vec2(480.0, 650.0))
  expect whistle_caption(tab) == "Resting"
  expect becomes_true(3s, () => whistle_caption(tab).ends_with(" / 70"))
  expect rim_green(tab) > 165 and thorn_red(tab) == 228
}
