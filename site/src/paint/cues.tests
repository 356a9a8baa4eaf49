import test_tabs { BrowserTab, css, wait }
import ../pepper { Pepper, Seat }
import ../playing { dye_gap, text_of, tongue, watch_a_win }

with test_tabs

const green = (94, 224, 138)
const white = (255, 244, 220)

fn is_dyed(tab: BrowserTab, seat: Seat, across: F64, down: F64, dye: (Int, Int, Int)) -> Bool {
  dye_gap(tab, seat.ring().center + vec2(across, down), dye) < 40
}

// What a ring seems to say, going by its hoop, its stroke and the patch behind its word.
fn look_of(tab: BrowserTab, seat: Seat) -> Str {
  radius = seat.ring().radius

  // A neighbor's tag may lie on the hoop, but not on its outer side.
  hoop = radius + if seat.is_touchy() { 28.0 } else { 17.0 }
  has_hoop = is_dyed(tab, seat, if seat.x < 430 { -hoop } else { hoop }, 0.0, green)
  is_struck = is_dyed(tab, seat, 0.7 * radius, -0.7 * radius, white)
  word = [green, white].find_where(dye => is_dyed(tab, seat, -15.0, -17.0, dye))
  match (has_hoop, is_struck, word) {
    (true, false, some(0)) => "Join"
    (true, false, none) => "Play on"
    (false, true, some(1)) => "Stop"
    (false, true, none) => "Stay out"
    else => "no cue"
  }
}

test "on a phone, all eight rings and their rows show who is called, and who has to change" {
  set_time_limit(120s)
  seats = Pepper.ghost.seats()
  tab = watch_a_win("Ghost pepper")
  tab.resize(320, 568, pixel_ratio: 2.0)
  wait(500ms)
  expect text_of(tab, ".cue") == "" and seats.all(seat => look_of(tab, seat) == "no cue")

  usual_height = tab.bounding_box(css(".roster")).height
  tab.press("e")
  tab.click(tongue)
  tab.point_at(tongue, 150.0, 340.0)
  wait(500ms)
  expect tab.bounding_box(css(".roster")).height == usual_height
  cues = tab.texts(css(".cue"))
  expect seats.map(seat => look_of(tab, seat)).join(" | ") == cues.join(" | ")
  called =
    List.filled_by(8, i => i).filter(i => cues[i] == "Play on").map(i => seats[i].player.title)
  expect text_of(tab, ".advice") == "The dancers call for: {called.join(", ")}. Nobody else!"

  tab.press("w")
  wait(1500ms)
  silent = cues.map(cue => if cue == "Play on" { "Join" } else { "Stay out" }).join(" | ")
  expect text_of(tab, ".cue") == silent
  expect seats.map(seat => look_of(tab, seat)).join(" | ") == silent
}
