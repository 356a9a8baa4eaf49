// Where the player's hand is, and whether it's pressing on the cloth.
import vectors { vec2 }
import ./game
import ./plane { Point }
import ./tongue

// There's one ripple, so it belongs to whatever pressed first.
type Grip = lifted | pointer(id: Int)

var grip = Grip.lifted
pub var position: Point = vec2(F64(tongue.middle), F64(tongue.curve_start))

fn move_to(point: Point) {
  @position = tongue.nearest(point)
  if @grip != :lifted { game.press_at(@position) }
}

fn release() {
  @grip = :lifted
  game.let_go()
}

fn point_of(event: PointerEvent) -> Point {
  vec2(event.x, event.y) * (tongue.picture_width / max(event.width, 1.0))
}

pub fn press(event: PointerEvent) {
  if event.button != 0 or @grip is :pointer(_) { return }

  @grip = :pointer(event.id)
  move_to(point_of(event))
}

pub fn follow(event: PointerEvent) {
  if @grip == :lifted or @grip == :pointer(event.id) { move_to(point_of(event)) }
}

pub fn lift(event: PointerEvent) {
  if @grip == :pointer(event.id) { release() }
}
