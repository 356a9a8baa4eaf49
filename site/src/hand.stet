// Where the player's hand is, and whether it's pressing on the cloth.
import vectors { vec2 }
import ./game
import ./paint/easel { Cursor }
import ./plane { Point }
import ./tongue

// There's one ripple, so it belongs to whatever pressed first.
type Grip = lifted | pointer(id: Int)

var grip = Grip.lifted
var is_in_sight = false
var position: Point = vec2(F64(tongue.middle), F64(tongue.curve_start))

pub live cursor: Cursor = if game.leader is some(leader) and not game.has_spoon {
  :bandleader(leader.hand)
} else if not @is_in_sight or not game.is_under_way {
  :hidden
} else if game.has_spoon {
  :spoon(@position)
} else if @grip == :lifted {
  :hand(@position)
} else {
  :hidden
}

fn move_to(point: Point) {
  @position = tongue.nearest(point)
  @is_in_sight = true
  if @grip != :lifted and not game.has_spoon { game.press_at(@position) }
}

fn release() {
  @grip = :lifted
  game.let_go()
}

fn point_of(event: PointerEvent) -> Point {
  vec2(event.x, event.y) * (tongue.picture_width / max(event.width, 1.0))
}

pub fn press(event: PointerEvent) {
  if not game.is_under_way or event.button != 0 or @grip is :pointer(_) { return }

  @grip = :pointer(event.id)
  move_to(point_of(event))
}

pub fn follow(event: PointerEvent) {
  if @grip == :lifted or @grip == :pointer(event.id) { move_to(point_of(event)) }
}

// Yogurt lands when the press ends, so that a finger can aim it and see its price first.
pub fn lift(event: PointerEvent) {
  if @grip != :pointer(event.id) { return }

  if game.has_spoon and game.is_under_way { game.spoon_yogurt(@position) }
  release()
}

pub fn cancel(event: PointerEvent) {
  if @grip == :pointer(event.id) { release() }
}

pub fn leave() { @is_in_sight = false }

pub fn toggle_spoon() {
  release()
  game.toggle_spoon()
}
