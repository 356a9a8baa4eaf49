// What the page tests do with the tongue. Points are in the picture's units, and spots are in the
// window's pixels.
import test_tabs { BrowserTab, TestColor, becomes_true, css, open_tab, role, wait }
import vectors { vec2 }
import ./pepper { Pepper }
import ./plane { Point }

pub const tongue = css("#tongue")

// On the first tongue, a drag from `lower_flock` to `big_drum` sets that alarm off.
pub const lower_flock: Point = vec2(430.0, 580.0)
pub const big_drum: Point = vec2(430.0, 810.0)

pub fn open_game() -> BrowserTab {
  tab = open_tab("/")
  tab.set_frame_rate(10)
  wait(200ms)
  tab
}

pub fn bite(tab: BrowserTab) {
  tab.click("Take a bite")
  wait(1500ms)
}

// This leaves the sparks as `bite` does, but in a round that began with Show me.
pub fn take_over_at_once(tab: BrowserTab) {
  tab.click("Show me")
  tab.click(tongue)
  wait(1500ms)
}

pub fn on_screen(tab: BrowserTab, point: Point) -> Point {
  point * (tab.bounding_box(tongue).width / 860.0)
}

pub fn point_at(tab: BrowserTab, point: Point) {
  pixel = on_screen(tab, point)
  tab.point_at(tongue, pixel.x, pixel.y)
}

pub fn click_at(tab: BrowserTab, point: Point) {
  point_at(tab, point)
  tab.pointer_down()
  tab.pointer_up()
}

pub fn is_running(tab: BrowserTab) -> Bool { tab.count(css(".water:enabled")) == 1 }

pub fn has_spoon(tab: BrowserTab) -> Bool {
  is_pressed = tab.attribute("Yogurt", "aria-pressed")
  expect is_pressed == "true" or is_pressed == "false"
  is_pressed == "true"
}

// This can't tell while other advice comes first, as the spoon's does.
pub fn is_leader_playing(tab: BrowserTab) -> Bool {
  text_of(tab, ".advice").starts_with("The bandleader")
}

pub fn buttons_by_tab(tab: BrowserTab) -> List<Text> {
  var names: List<Text> = ["Jalapeño"]
  tab.focus(names[0])
  while names.size < tab.count(css("button:enabled")) {
    tab.press("tab")
    if tab.is_focused(tongue) { tab.press("tab") }
    name = tab.name_of(css("button:focus"))
    expect not names.has(name)
    names.push(name)
  }

  names
}

pub type Pointer = mouse | finger

// Scrolls to a button if need be, and returns where in the window its middle is.
pub fn spot_of(tab: BrowserTab, button: Str) -> Point {
  tab.hover(button)
  box = tab.bounding_box(button)
  vec2(box.x + box.width / 2.0, box.y + box.height / 2.0)
}

// The element that takes a press at this spot in the window, and how far into it that is.
fn layer_at(tab: BrowserTab, spot: Point) -> (Text, F64, F64) {
  layer = if tab.is_visible(role(:dialog)) { role(:dialog) } else { css("html") }
  box = tab.bounding_box(layer)
  (layer, spot.x - box.x, spot.y - box.y)
}

// Clicks or taps whatever is at this spot.
pub fn press_spot(tab: BrowserTab, spot: Point, pointer: Pointer) {
  (layer, x, y) = layer_at(tab, spot)
  match pointer {
    :mouse => {
      tab.point_at(layer, x, y)
      tab.pointer_down()
      tab.pointer_up()
    }
    :finger => {
      tab.finger_down(layer, x, y)
      tab.finger_up()
    }
  }
}

// The second half lands on whatever the first has left there. A mouse's two presses would each
// count as a first click, so it takes the tab's own step.
pub fn press_twice(tab: BrowserTab, spot: Point, pointer: Pointer) {
  if pointer == :mouse {
    (layer, x, y) = layer_at(tab, spot)
    tab.point_at(layer, x, y)
    tab.double_click(layer)
    return
  }

  press_spot(tab, spot, :finger)
  wait(150ms)
  press_spot(tab, spot, :finger)
}

pub fn glide(tab: BrowserTab, from: Point, to: Point) {
  for step in 0..=8 {
    point_at(tab, from.mix(to, F64(step) / 8.0))
    wait(100ms)
  }

  wait(100ms)
}

pub fn drag(tab: BrowserTab, from: Point, to: Point) {
  point_at(tab, from)
  tab.pointer_down()
  glide(tab, from, to)
  tab.pointer_up()
}

pub fn color_at(tab: BrowserTab, point: Point) -> TestColor {
  pixel = on_screen(tab, point)
  tab.color_at(tongue, pixel.x, pixel.y)
}

// How far the color at a point is from a dye's red, green and blue, all told.
pub fn dye_gap(tab: BrowserTab, point: Point, dye: (Int, Int, Int)) -> Int {
  color = color_at(tab, point)
  (color.r - dye.0).abs() + (color.g - dye.1).abs() + (color.b - dye.2).abs()
}

// Cloth shows between the sparks of a herd, so this takes an average. Bare cloth has a red of 30.
pub fn shows_herd(tab: BrowserTab, point: Point) -> Bool {
  center = on_screen(tab, point)
  var red = 0
  for i in 0..16 {
    red += tab.color_at(tongue, center.x + F64(i % 4 * 6 - 9), center.y + F64(i / 4 * 6 - 9)).r
  }

  red / 16 > 90
}

// The spoon's rim is cream.
pub fn shows_spoon(tab: BrowserTab, center: Point) -> Bool {
  wait(200ms)
  color_at(tab, center - vec2(58.0, 0.0)).g == 244
}

pub fn text_of(tab: BrowserTab, selector: Str) -> Text { tab.texts(css(selector)).join(" | ") }

// On the cayenne's tongue, this is the ring that lasts for ten beats.
pub const touchy_whistle: Point = vec2(560.0, 810.0)

pub fn whistle_caption(tab: BrowserTab) -> Text { text_of(tab, "li:last-child .caption") }

pub fn crowd_the_touchy_whistle(tab: BrowserTab) {
  tab.click("Cayenne")
  bite(tab)
  drag(tab, vec2(455.0, 420.0), touchy_whistle)
}

pub fn spoon_onto(tab: BrowserTab, point: Point) {
  tab.click("Yogurt")
  click_at(tab, point)
}

// That leaves too few sparks for every ring.
pub fn spoon_onto_the_ghosts_herds(tab: BrowserTab) {
  for seat in Pepper.ghost.seats()[..5] { spoon_onto(tab, seat.ring().center) }
}

// This is for the first tongue.
pub fn crowd_every_ring(tab: BrowserTab) {
  drag(tab, lower_flock, big_drum)
  drag(tab, vec2(370.0, 480.0), vec2(215.0, 340.0))
  drag(tab, vec2(490.0, 480.0), vec2(645.0, 340.0))
}

// An encore takes a while, which is quicker to paint in a few small frames.
pub fn open_on_a_phone(pepper: Str) -> BrowserTab {
  tab = open_game()
  tab.resize(320, 568)
  tab.set_frame_rate(4)
  tab.click(pepper)
  tab
}

pub fn wait_for_the_chorus(tab: BrowserTab) {
  expect becomes_true(25s, () => tab.is_visible("Full chorus!"))
}

pub fn watch_a_win(pepper: Str) -> BrowserTab {
  tab = open_on_a_phone(pepper)
  tab.click("Show me")
  wait_for_the_chorus(tab)
  tab
}

// `begin` has to leave the sparks settled, as `bite` does.
pub fn win_the_first_tongue(begin: fn(BrowserTab) = bite) -> BrowserTab {
  tab = open_on_a_phone("Jalapeño")
  tab.set_frame_rate(10)
  begin(tab)
  crowd_every_ring(tab)
  wait_for_the_chorus(tab)
  tab
}

pub fn scoreboard(tab: BrowserTab) -> Text { text_of(tab, ".scoreboard p") }

// This is quickest at the fewest frames, so it leaves the tab at that rate.
pub fn wait_for_the_third_miss(tab: BrowserTab) {
  tab.set_frame_rate(4)
  expect becomes_true(10m, () => tab.is_visible("Encore over"))
}
