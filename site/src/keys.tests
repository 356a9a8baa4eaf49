// Playing by keyboard: the arrows and Space work the hand, and whatever a player presses, a round
// that runs on afterward gets those keys back.
import test_tabs { BrowserTab, css, role, wait }
import vectors { vec2 }
import ./commands
import ./playing {
  Pointer, big_drum, bite, buttons_by_tab, color_at, is_leader_playing, is_running, open_game,
  open_on_a_phone, press_spot, shows_herd, shows_spoon, text_of, tongue,
}

with test_tabs

// On the first tongue, this takes a herd from where the hand starts to the big drum.
fn herd_down_by_keys(tab: BrowserTab) {
  tab.key_down("space")
  wait(100ms)
  tab.key_down("down")
  wait(500ms)
  tab.key_up("down")
  wait(200ms)
  tab.key_up("space")
  wait(600ms)
}

test "the arrows and the space bar drag a herd" {
  set_time_limit(120s)
  tab = open_game()
  bite(tab)
  herd_down_by_keys(tab)
  expect text_of(tab, ".is-playing b") == "Big drum"
}

test "the keys herd after Carry on" {
  set_time_limit(120s)
  tab = open_game()
  bite(tab)
  for key in ["p", "tab", "enter"] { tab.press(key) }
  herd_down_by_keys(tab)
  expect text_of(tab, "#playing") == "1 of 3 playing"
}

test "the keys herd after Resume, and don't pause again" {
  set_time_limit(120s)
  tab = open_game()
  bite(tab)
  for button in ["Pause", "Resume"] { tab.click(button) }
  herd_down_by_keys(tab)
  expect text_of(tab, "#playing") == "1 of 3 playing" and tab.is_visible("Pause")
}

test "keys that are held when the focus leaves are let go" {
  set_time_limit(120s)
  tab = open_game()
  bite(tab)
  tab.key_down("space")
  tab.key_down("down")
  tab.focus("Water")
  wait(500ms)
  expect shows_herd(tab, vec2(430.0, 625.0)) and not shows_herd(tab, big_drum)
}

test "a spoon that's picked up by keyboard shows where it will land" {
  set_time_limit(120s)
  tab = open_game()
  tab.press_in("Take a bite", "enter")
  tab.press("y")
  expect shows_spoon(tab, vec2(430.0, 577.5))
}

test "Space on the Yogurt button takes the spoon, and only the next Space empties it" {
  set_time_limit(120s)
  tab = open_game()
  bite(tab)
  for key in ["tab", "tab", "space"] { tab.press(key) }
  middle = vec2(430.0, 577.5)
  expect shows_spoon(tab, middle) and text_of(tab, "#sparks") == "1,000 sparks"
  tab.press("space")
  expect text_of(tab, "#sparks") != "1,000 sparks"
  wait(100ms)
  for side in [-49.0, 49.0] { expect color_at(tab, middle + vec2(side, 0.0)).g == 244 }
}

type Way = click | tap | enter | space

fn work(tab: BrowserTab, button: Str, way: Way) {
  match way {
    :click => tab.click(button)
    :tap => tab.tap(button)
    :enter | :space => {
      tab.focus(button)
      tab.key_down(way.name)
      tab.key_repeat(way.name)
      tab.key_up(way.name)
    }
  }
}

// The spoon is in hand and over every spark, so a stray press on the tongue would cost them all.
fn start_with_the_spoon(tab: BrowserTab, is_paused: Bool = false) {
  tab.press("r")
  tab.press_in("Take a bite", "enter")
  tab.press("y")
  if is_paused { tab.press("p") }
}

fn is_ready_to_play(tab: BrowserTab) -> Bool {
  tab.is_focused(tongue) and text_of(tab, "#sparks") == "1,000 sparks"
}

test "Tab reaches every button, and each that leaves a round running gives the tongue the keys" {
  set_time_limit(300s)
  (way, is_paused) = (each(Way.all), each(false, true))
  tab = open_game()
  start_with_the_spoon(tab, is_paused: is_paused)
  var culprits = List<Text>()
  for button in buttons_by_tab(tab) {
    start_with_the_spoon(tab, is_paused: is_paused)
    work(tab, button, way)
    if tab.is_visible(role(:dialog)) { work(tab, "Got it", way) }
    if is_running(tab) and not is_ready_to_play(tab) { culprits.push(button) }
  }

  expect culprits == []
}

test "each shortcut that leaves a round running gives the tongue the keys" {
  set_time_limit(120s)
  is_paused = each(false, true)
  tab = open_game()
  var culprits = List<Text>()
  for command in commands.all {
    start_with_the_spoon(tab, is_paused: is_paused)
    tab.press_in("Start over", command.keys)
    if tab.is_visible(role(:dialog)) { tab.press("escape") }
    if is_running(tab) and not is_ready_to_play(tab) { culprits.push(command.label) }
  }

  expect culprits == []
}

test "Pause keeps the keys, so that the same one resumes" {
  set_time_limit(120s)
  tab = open_game()
  start_with_the_spoon(tab)
  work(tab, "Pause", :space)
  expect tab.is_focused("Resume")
}

test "the Space that works Show me doesn't take over from the bandleader, but the next one does" {
  set_time_limit(120s)
  tab = open_game()
  work(tab, "Show me", :space)
  expect is_leader_playing(tab)
  tab.press("space")
  expect text_of(tab, ".advice").starts_with("Press on the sparks")
}

test "the tongue scrolls into view for a keyboard, but not under a finger or a mouse" {
  set_time_limit(120s)
  way = each(Way.all)
  tab = open_game()
  tab.resize(320, 568)
  start_with_the_spoon(tab)
  tab.scroll_by("Water", 0.0, 200.0)
  wait(500ms)
  top = tab.bounding_box(tongue).y.round()
  expect top < -100.0
  work(tab, "Water", way)
  expect tab.bounding_box(tongue).y.round() == if way is :click | :tap { top } else { 0.0 }
}

fn top_of_tongue(tab: BrowserTab) -> F64 { tab.bounding_box(tongue).y.round() }

fn is_tongue_in_view(tab: BrowserTab) -> Bool {
  top_of_tongue(tab) >= 0.0 and top_of_tongue(tab) + tab.bounding_box(tongue).height <= 568.0
}

fn scroll_down_to(tab: BrowserTab, pixels: F64) {
  for distance in [-2000.0, pixels] {
    tab.scroll_by(css("html"), 0.0, distance)
    wait(500ms)
  }

  expect not is_tongue_in_view(tab)
}

test "P and W bring the whole tongue into view though it has the keys, and a tap doesn't" {
  set_time_limit(120s)
  tab = open_on_a_phone("Jalapeño")
  bite(tab)
  for keys in ["pp", "w"] {
    scroll_down_to(tab, 300.0)
    for key in keys.chars { tab.press("{key}") }
    expect is_running(tab) and is_tongue_in_view(tab)
  }

  scroll_down_to(tab, 300.0)
  tab.tap("Water")
  wait(500ms)
  expect top_of_tongue(tab) == -235.0
}

test "any key that starts a round or leaves one running brings the whole tongue into view" {
  set_time_limit(300s)
  pixels = each(120.0, 600.0)
  tab = open_on_a_phone("Jalapeño")
  var sequences: List<List<Text>> = [["r", "space"], ["p", "p"], ["?", "tab", "enter"]]
  for command in commands.all { sequences.push([command.keys]) }
  var culprits = List<Text>()
  for keys in sequences {
    start_with_the_spoon(tab)
    scroll_down_to(tab, pixels)
    for key in keys { tab.press(key) }
    if tab.is_visible(role(:dialog)) { tab.press("escape") }
    if is_running(tab) and not is_tongue_in_view(tab) { culprits.push(keys.join(" ")) }
  }

  expect culprits == []
}

test "a button that leaves a round running scrolls to the tongue just if a key works it" {
  set_time_limit(600s)
  way = each(Way.click, Way.tap, Way.enter)
  tab = open_on_a_phone("Jalapeño")
  tab.set_frame_rate(2)
  start_with_the_spoon(tab)
  var culprits = List<Text>()
  for button in buttons_by_tab(tab) + ["Take a bite"] {
    tab.press("r")
    if button != "Take a bite" { start_with_the_spoon(tab) }
    scroll_down_to(tab, 120.0)
    tab.hover(button)
    top = top_of_tongue(tab)
    work(tab, button, way)
    if tab.is_visible(role(:dialog)) { work(tab, "Got it", way) }
    is_right = if way == :enter { is_tongue_in_view(tab) } else { top_of_tongue(tab) == top }
    if is_running(tab) and not is_right { culprits.push(button) }
  }

  expect culprits == []
}

test "a click or a tap outside the help scrolls nothing, though a key opened it" {
  set_time_limit(120s)
  tab = open_on_a_phone("Jalapeño")
  bite(tab)
  scroll_down_to(tab, 300.0)
  tab.press("?")
  press_spot(tab, vec2(4.0, 300.0), each(Pointer.all))
  expect is_running(tab) and top_of_tongue(tab) == -235.0
}
