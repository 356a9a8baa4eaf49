// Keeps the canvas sharp at any size, and paints each frame on it.
import browser
import vectors { vec2 }
import ../beat { ticks_per_bar }
import ../pepper { Pepper }
import ../plane { Circle, Point }
import ../reading { Reading, readings }
import ../ripple { reach }
import ../round { Round }
import ../tongue { picture_height, picture_width }
import ./cues
import ./dance
import ./drawing { Pen, label, offscreen, was_wiped, watch_for_wipe }
import ./dye { cream, hibiscus }
import ./embers { Embers }
import ./flourish
import ./mouth
import ./remedies
import ./rings
import ./waves { Wake }

// What hovers over the cloth.
pub type Cursor = hidden | hand(Point) | spoon(Point) | bandleader(Point)

// The mouth is slow to paint, so it's kept in `backdrop` until the size or the pepper changes, or
// the browser wipes it.
pub type Easel {
  pen: Pen,
  backdrop: Pen,
  embers: Embers,
  wake: Wake = Wake(),
  tag_size: F64,
  pepper: Pepper,
}

pub fn Easel.new(pen: Pen, pepper: Pepper) -> Easel {
  width = sharp_width(pen.canvas)
  scale = F64(width) / picture_width
  height = (picture_height * scale).to_int_clamped()
  pen.canvas.width = width
  pen.canvas.height = height
  watch_for_wipe(pen)

  backdrop = offscreen(width, height)
  for each_pen in [pen, backdrop] { each_pen.scale(scale, F64(height) / picture_height) }
  mouth.draw(backdrop, pepper)

  // Letters keep a readable size on a small screen, where everything else shrinks.
  tag_size = (11.0 * picture_width / F64(pen.canvas.client_width)).clamp(17.0, 28.0)
  Easel { pen, backdrop, embers: Embers(), tag_size, pepper }
}

fn sharp_width(canvas: HTMLCanvasElement) -> Int {
  (F64(canvas.client_width) * window.device_pixel_ratio).to_int_clamped(100, 1800)
}

fn Easel.is_intact(self) -> Bool {
  not was_wiped(@pen) and not was_wiped(@backdrop) and @embers.is_intact()
}

// `progress` is how far this frame is from one tick to the next, from 0 to 1.
pub fn Easel.paint(edit self, round: Round, progress: F64, cursor: Cursor, is_paused: Bool) {
  is_resized = sharp_width(@pen.canvas) != @backdrop.canvas.width
  if round.pepper != @pepper or is_resized or not @is_intact() { self = Easel(@pen, round.pepper) }

  @pen.clear_rect(0, 0, picture_width, picture_height)
  @pen.draw_image(@backdrop.canvas, 0, 0, picture_width, picture_height)
  time = F64(round.band.clock) + progress
  ripple = round.ripple.map(fold => fold.center + fold.velocity * (progress - 1.0))
  @paint_cloth(ripple, time)

  alarms = readings(round)
  @paint_dance(round, alarms, time)
  for reading in alarms { rings.draw(@pen, reading, time) }
  if round.last_gulp is some(tick) {
    mouth.on_cloth(@pen, () => remedies.splash(@pen, time - F64(tick)))
  }

  @embers.draw(@pen, round.flock.sparks, progress)
  for dollop in round.dollops { remedies.yogurt(@pen, dollop) }
  if ripple is some(center) { waves.outline(@pen, center, 1.0) }
  for reading in alarms { cues.draw_mark(@pen, reading) }
  for reading in alarms { rings.draw_tag(@pen, reading, @tag_size, is_paused) }
  for reading in alarms { cues.draw_word(@pen, reading, @tag_size) }

  // A pause is for reading the tags, so nothing hovers over them.
  if is_paused { return }
  if round.encore?.verdict is some(verdict) { flourish.draw_word(@pen, verdict, time, @tag_size) }
  @paint_cursor(round, cursor, ripple)
}

fn Easel.paint_cursor(self, round: Round, cursor: Cursor, ripple: Point?) {
  match cursor {
    :hidden => if ripple is some(center) {
      waves.headcount(@pen, in_hand(round, center), center, @tag_size)
    }
    :hand(point) => {
      waves.outline(@pen, point, 0.55)
      waves.headcount(@pen, in_hand(round, point), point, @tag_size)
    }
    :spoon(point) => remedies.spoon(@pen, round, point, @tag_size)
    :bandleader(point) => {
      if round.ripple is none { waves.outline(@pen, point, 0.55) }
      words = "Bandleader: {in_hand(round, point)}"
      label(@pen, words, point - vec2(0.0, 74.0), @tag_size, cream, hibiscus)
    }
  }
}

// The sparks in the hand's circle, which is the ripple's while there is one.
fn in_hand(round: Round, hand: Point) -> Int {
  round.flock.count_in(Circle { center: round.ripple?.center else hand, radius: reach })
}

fn Easel.paint_cloth(edit self, ripple: Point?, time: F64) {
  @wake.follow(ripple, time)
  mouth.on_cloth(@pen, () => {
    @wake.draw(@pen, time)
    if ripple is some(center) { waves.pucker(@pen, @backdrop.canvas, center, time) }
  })
}

fn Easel.paint_dance(self, round: Round, alarms: [Reading], time: F64) {
  held = round.encore?.held else round.band.together
  mouth.light_hem(@pen, F64(held) / F64(ticks_per_bar))
  if Window.matches_media("(prefers-reduced-motion: reduce)") { return }

  mouth.on_cloth(@pen, () => {
    for reading in alarms {
      if reading.is_in_chorus { dance.petals(@pen, reading.seat.ring().center, time) }
      dance.echoes(@pen, round, reading, time)
    }

    if round.encore?.verdict is some(verdict) { flourish.draw(@pen, verdict, time) }
  })
}
