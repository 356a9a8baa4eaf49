// A button that goes away at the first click leaves the second to land on whatever was behind it.
import test_tabs { BrowserTab, role, wait }
import ./playing {
  Pointer, bite, open_game, press_spot, press_twice, spot_of, text_of, wait_for_the_chorus,
}

with test_tabs

fn has_spoon(tab: BrowserTab) -> Bool { tab.attribute("Yogurt", "aria-pressed") == "true" }

test "a double click on Got it keeps the yogurt on the spoon, and a click a second later drops it" {
  set_time_limit(120s)
  tab = open_game()
  tab.resize(1366, 768)
  tab.click("Ghost pepper")
  bite(tab)
  for button in ["Yogurt", "How to play"] { tab.click(button) }
  spot = spot_of(tab, "Got it")
  tab.double_click("Got it")
  expect not tab.is_visible(role(:dialog))
  expect text_of(tab, "#sparks") == "1,000 sparks" and has_spoon(tab)
  wait(1s)
  press_spot(tab, spot, :mouse)
  expect text_of(tab, "#sparks") != "1,000 sparks" and not has_spoon(tab)
}

test "the bandleader plays on and wins after a double click on Carry on or Got it" {
  set_time_limit(120s)
  (width, height, pointer) = each((1280, 800, Pointer.mouse), (390, 664, Pointer.finger))
  (stop, carry_on) = each(("Pause", "Carry on"), ("How to play", "Got it"))
  tab = open_game()
  tab.resize(width, height)
  tab.set_frame_rate(4)
  tab.click("Show me")
  wait(2s)
  tab.click(stop)
  wait(1s)
  press_twice(tab, spot_of(tab, carry_on), pointer)
  expect text_of(tab, ".advice").starts_with("The bandleader")
  wait_for_the_chorus(tab)
}
