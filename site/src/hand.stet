// Where the player's hand is, and whether it's pressing on the cloth.
import vectors { vec2 }
import ./double_click
import ./focus
import ./game
import ./paint/easel { Cursor }
import ./plane { Point }
import ./tongue

// In the picture's units a second.
const arrow_speed = 480.0

// There's one ripple, so a second finger has to wait for the first to lift.
type Grip = lifted | pointer(id: Int) | space_bar

var grip = Grip.lifted
var held_keys = Set<Text>()
var is_in_sight = false
var position: Point = vec2(F64(tongue.middle), F64(tongue.root + tongue.tip) / 2.0)

pub live cursor: Cursor = if game.leaders_hand is some(point) and not game.has_spoon {
  :bandleader(point)
} else if not game.is_under_way {
  :hidden
} else if game.has_spoon {
  :spoon(@position)
} else if @is_in_sight and @grip == :lifted {
  :hand(@position)
} else {
  :hidden
}

// Yogurt can't be taken back, so whenever a press could drop some, the player can see where.
tested claim if game.has_spoon and game.is_under_way { @cursor == :spoon(@position) }

fn move_to(point: Point) {
  @position = tongue.nearest(point)
  @is_in_sight = true
  if @grip != :lifted and not game.has_spoon { game.press_at(@position) }
}

fn release() {
  @grip = :lifted
  game.let_go()
}

fn point_of(event: PointerEvent) -> Point {
  vec2(event.x, event.y) * (tongue.picture_width / max(event.width, 1.0))
}

// The canvas has the lips on it too, and a press there usually counts as one on the tongue's
// nearest edge. It doesn't when a stray one would cost something: sparks, or the bandleader's
// encore. An encore starts from a sign on the lips, so a press there may be meant for the sign that
// has just gone, even if it's too late for a double click. Show me's button is off the picture, so
// before the chorus any press takes over.
fn must_press_on_tongue() -> Bool {
  game.has_spoon or (game.has_leader and game.round.encore is not none)
}

pub fn press(event: PointerEvent) {
  if not game.is_under_way or event.button != 0 or @grip is :pointer(_) { return }
  if double_click.is_second_half(event) { return }
  if must_press_on_tongue() and not tongue.has(point_of(event)) { return }

  release()
  @grip = :pointer(event.id)
  move_to(point_of(event))
}

pub fn follow(event: PointerEvent) {
  if @grip == :lifted or @grip == :pointer(event.id) { move_to(point_of(event)) }
}

// Yogurt lands when the press ends, so that a finger can aim it and see its price first.
pub fn lift(event: PointerEvent) {
  if @grip == :pointer(event.id) { finish_press() }
}

fn finish_press() {
  if game.has_spoon and game.is_under_way { game.spoon_yogurt(@position) }
  release()
}

pub fn cancel(event: PointerEvent) {
  if @grip == :pointer(event.id) { release() }
}

pub fn leave() { @is_in_sight = false }

pub fn toggle_spoon() {
  release()
  game.toggle_spoon()
}

pub fn key_down(event: KeyEvent) {
  if event.ctrl or event.alt or event.meta { return }

  match event.key {
    "ArrowLeft" | "ArrowRight" | "ArrowUp" | "ArrowDown" => @held_keys.add(event.key)
    " " => if not event.repeat { press_space() }
    else => return
  }

  event.prevent_default()
}

fn press_space() {
  if not game.round.is_bitten {
    game.bite()
    focus.give_keys_to_tongue()
  } else if game.is_under_way and @grip == :lifted {
    @grip = :space_bar
    move_to(@position)
  }
}

pub fn key_up(event: KeyEvent) {
  @held_keys.swap_remove(event.key)
  if event.key == " " and @grip == :space_bar { finish_press() }
}

// A key that's let go after the focus has moved on is never reported.
pub fn release_keys() {
  @held_keys = Set<Text>()
  if @grip == :space_bar { release() }
}

pub fn follow_arrows(seconds: F64) {
  if @held_keys.is_empty() or not game.is_under_way { return }

  heading = vec2(axis("ArrowLeft", "ArrowRight"), axis("ArrowUp", "ArrowDown"))
  move_to(@position + heading.normalize_or_zero() * (arrow_speed * seconds))
}

fn axis(back: Str, forward: Str) -> F64 {
  (if @held_keys.has(forward) { 1.0 } else { 0.0 }) - (if @held_keys.has(back) { 1.0 } else { 0.0 })
}
