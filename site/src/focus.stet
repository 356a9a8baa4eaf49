// Gives a running round the keys back after the player has used anything else on the page, and
// scrolls the tongue into view for a keyboard.
import browser
import ./game

// Whether a key has been pressed since the last click or tap.
var is_using_keys = true

pub fn listen() {
  document.on_click(_ => give_keys_to_tongue())
  document.on_mouseup(_ => give_keys_after_press())

  // These capture their events, so that they hear the help too.
  document.on_keydown(key => if not key.repeat { @is_using_keys = true }, capture: true)
  document.on_pointerup(_ => { @is_using_keys = false }, capture: true)
}

// A round doesn't wait for the player to find the tongue again after using a button.
pub action give_keys_to_tongue() {
  restart if running

  // Nothing behind the help can take the focus until it has gone.
  await next_draw()
  if not game.is_under_way { return }

  canvas = document.element("canvas#tongue")
  canvas.focus(prevent_scroll: true)

  // The page mustn't move under a finger or a mouse.
  if @is_using_keys { canvas.scroll_into_view(block: :nearest) }
}

// A press moves the focus even if no click follows, and Stet drops the click on a button that has
// just taken another's place.
action give_keys_after_press() {
  restart if running

  // Any click comes first, since it may stop the round.
  await sleep(0ms)
  give_keys_to_tongue()
}
