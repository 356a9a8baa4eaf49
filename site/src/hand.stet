// Where the player's hand is, and whether it's pressing on the cloth.
import browser
import vectors { vec2 }
import ./game
import ./paint/easel { Cursor }
import ./plane { Point, distance }
import ./tongue

// In the picture's units a second.
const arrow_speed = 480.0

// How soon after a click on a button, and how near it, a press is the second half of a double
// click. A finger seldom lands twice on the very same spot.
const double_click_ms = 500.0
const double_click_pixels = 40.0

// `spot` is in the window's pixels, since the click may have scrolled the page.
data Click { spot: Point, time_stamp: F64 }

// There's one ripple, so a second finger has to wait for the first to lift.
type Grip = lifted | pointer(id: Int) | space_bar

var grip = Grip.lifted
var held_keys = Set<Text>()
var is_in_sight = false
var position: Point = vec2(F64(tongue.middle), F64(tongue.root + tongue.tip) / 2.0)
var button_click: Click? = none

// Whether a key has been pressed since the last click or tap.
var is_using_keys = true

pub live cursor: Cursor = if game.leader is some(leader) and not game.has_spoon {
  :bandleader(leader.hand)
} else if not game.is_under_way {
  :hidden
} else if game.has_spoon {
  :spoon(@position)
} else if @is_in_sight and @grip == :lifted {
  :hand(@position)
} else {
  :hidden
}

// Yogurt can't be taken back, so whenever a press could drop some, the player can see where.
tested claim if game.has_spoon and game.is_under_way { @cursor == :spoon(@position) }

fn move_to(point: Point) {
  @position = tongue.nearest(point)
  @is_in_sight = true
  if @grip != :lifted and not game.has_spoon { game.press_at(@position) }
}

fn release() {
  @grip = :lifted
  game.let_go()
}

fn point_of(event: PointerEvent) -> Point {
  vec2(event.x, event.y) * (tongue.picture_width / max(event.width, 1.0))
}

// A button that goes away at the first click leaves the second to land on the tongue.
fn is_second_half(event: PointerEvent) -> Bool {
  first = @button_click else return false
  event.time_stamp - first.time_stamp <= double_click_ms
    and distance(vec2(event.client_x, event.client_y), first.spot) <= double_click_pixels
}

pub fn press(event: PointerEvent) {
  if not game.is_under_way or event.button != 0 or @grip is :pointer(_) { return }
  if is_second_half(event) { return }

  // The canvas has the lips on it too, and a press there mustn't cost any sparks, or take an encore
  // from the bandleader.
  is_leaders_encore = game.leader is not none and game.round.encore is not none
  if (game.has_spoon or is_leaders_encore) and not tongue.has(point_of(event)) { return }

  release()
  @grip = :pointer(event.id)
  move_to(point_of(event))
}

pub fn follow(event: PointerEvent) {
  if @grip == :lifted or @grip == :pointer(event.id) { move_to(point_of(event)) }
}

// Yogurt lands when the press ends, so that a finger can aim it and see its price first.
pub fn lift(event: PointerEvent) {
  if @grip == :pointer(event.id) { finish_press() }
}

fn finish_press() {
  if game.has_spoon and game.is_under_way { game.spoon_yogurt(@position) }
  release()
}

pub fn cancel(event: PointerEvent) {
  if @grip == :pointer(event.id) { release() }
}

pub fn leave() { @is_in_sight = false }

pub fn toggle_spoon() {
  release()
  game.toggle_spoon()
}

// A round doesn't wait for the player to find the tongue again after using a button.
pub action give_keys_to_tongue() {
  restart if running

  // Nothing behind the help can take the focus until it has gone.
  await next_draw()
  if not game.is_under_way { return }

  canvas = document.element("canvas#tongue")
  canvas.focus(prevent_scroll: true)

  // The page mustn't move under a finger or a mouse.
  if @is_using_keys { canvas.scroll_into_view(block: :nearest) }
}

// A press moves the focus even if no click follows, and Stet drops the click on a button that has
// just taken another's place.
action give_keys_after_press() {
  restart if running

  // Any click comes first, since it may stop the round.
  await sleep(0ms)
  give_keys_to_tongue()
}

pub fn listen_to_the_page() {
  document.on_click(_ => give_keys_to_tongue())
  document.on_mouseup(_ => give_keys_after_press())

  // These capture their events, so that they hear the help too.
  document.on_keydown(key => if not key.repeat { @is_using_keys = true }, capture: true)
  document.on_pointerup(event => hear_release(event), capture: true)
}

// A tap's click may be some way from the finger, but its release isn't.
fn hear_release(event: browser.PointerEvent) {
  @is_using_keys = false

  // A click outside the help closes it, so that counts as one on a button.
  if event.target_element?.closest("button, dialog") is none { return }

  // The browser's own `time_stamp` wouldn't follow a page test's clock, as a handler's does.
  spot = vec2(event.client_x, event.client_y)
  @button_click = Click { spot, time_stamp: window.performance.now() }
}

pub fn key_down(event: KeyEvent) {
  if event.ctrl or event.alt or event.meta { return }

  match event.key {
    "ArrowLeft" | "ArrowRight" | "ArrowUp" | "ArrowDown" => @held_keys.add(event.key)
    " " => if not event.repeat { press_space() }
    else => return
  }

  event.prevent_default()
}

fn press_space() {
  if not game.round.is_bitten {
    game.bite()
    give_keys_to_tongue()
  } else if game.is_under_way and @grip == :lifted {
    @grip = :space_bar
    move_to(@position)
  }
}

pub fn key_up(event: KeyEvent) {
  @held_keys.swap_remove(event.key)
  if event.key == " " and @grip == :space_bar { finish_press() }
}

// A key that's let go after the focus has moved on is never reported.
pub fn release_keys() {
  @held_keys = Set<Text>()
  if @grip == :space_bar { release() }
}

pub fn follow_arrows(seconds: F64) {
  if @held_keys.is_empty() or not game.is_under_way { return }

  heading = vec2(axis("ArrowLeft", "ArrowRight"), axis("ArrowUp", "ArrowDown"))
  move_to(@position + heading.normalize_or_zero() * (arrow_speed * seconds))
}

fn axis(back: Str, forward: Str) -> F64 {
  (if @held_keys.has(forward) { 1.0 } else { 0.0 }) - (if @held_keys.has(back) { 1.0 } else { 0.0 })
}
