// A button that goes away at the first half of a double click leaves the second to land on the
// tongue. This remembers the latest click or tap on a button, so that the hand can ignore that.
import browser
import vectors { vec2 }
import ./plane { Point, distance }

// How soon after the click, and how near it, a press is its second half. A finger seldom lands
// twice on the very same spot.
const double_click_ms = 500.0
const double_click_pixels = 40.0

// `spot` is in the window's pixels, since the click may have scrolled the page.
data Click { spot: Point, time_stamp: F64 }

var button_click: Click? = none

pub fn listen() {
  // A tap's click may be some way from the finger, but its `pointerup` isn't. This captures the
  // event, so that it hears the help too.
  document.on_pointerup(event => remember_if_on_button(event), capture: true)
}

fn remember_if_on_button(event: browser.PointerEvent) {
  // A click outside the help closes it, so that counts as one on a button.
  if event.target_element?.closest("button, dialog") is none { return }

  // The browser's own `time_stamp` wouldn't follow a page test's clock, as a handler's does.
  spot = vec2(event.client_x, event.client_y)
  @button_click = Click { spot, time_stamp: window.performance.now() }
}

pub fn is_second_half(event: PointerEvent) -> Bool {
  first = @button_click else return false
  event.time_stamp - first.time_stamp <= double_click_ms
    and distance(vec2(event.client_x, event.client_y), first.spot) <= double_click_pixels
}
