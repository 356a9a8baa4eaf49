// A dance tune, with a part for each player.
//
// A part has a character for each step, and a space between bars. A digit is a degree of the scale,
// going on from 9 to a, b and c. A dash holds the note before it, and a dot is a rest. Parts
// repeat, and needn't be the same length.
import ../beat { beats_per_bar, ticks_per_beat }
import ../player { Player }

pub table Groove | steps_per_beat: Int {
  straight       | 4
  rolling        | 3
}

pub type Mode = major | dorian | minor

table semitones(mode: Mode) -> [Int; 7] {
  :major  => [0, 2, 4, 5, 7, 9, 11]
  :dorian => [0, 2, 3, 5, 7, 9, 10]
  :minor  => [0, 2, 3, 5, 7, 8, 10]
}

// Pitches are MIDI's, in which middle C is 60.
pub data Tune { style: Text, tonic: Int, mode: Mode, groove: Groove, parts: List<(Player, Text)> }
pub data Note { pitch: Int, ticks: Int }

fn Tune.ticks_per_step(self) -> Int { ticks_per_beat / @groove.steps_per_beat }

fn Tune.mark(self, part: Str, step: Int) -> u8 {
  steps_per_bar = @groove.steps_per_beat * beats_per_bar
  spaces_passed = step / steps_per_bar
  part[(step + spaces_passed) % (part.size + 1)]
}

// The note that a player starts at this tick, if any.
pub fn Tune.note_at(self, player: Player, tick: Int) -> Note? {
  if tick % @ticks_per_step() != 0 { return none }

  (_, part) = try @parts.first_where(((owner, _)) => owner == player)
  step = tick / @ticks_per_step()
  degree = Int(try @mark(part, step).to_digit(13)) - 1
  var steps = 1
  while @mark(part, step + steps) == '-' { steps += 1 }

  pitch = @tonic + 12 * (degree / 7) + semitones(@mode)[degree % 7]
  Note { pitch, ticks: steps * @ticks_per_step() }
}

test "a part is read a step at a time, across its bars, and then repeats" {
  parts: List<(Player, Text)> = [(:chimes, "1-.3........ a--.........")]
  tune = Tune { style: "Test", tonic: 60, mode: :minor, groove: :rolling, parts }
  heard = List.filled_by(200, tick => tick).filter_map(tick => {
    tune.note_at(:chimes, tick).map(note => (tick, note.pitch, note.ticks))
  })

  expect heard == [(0, 60, 16), (24, 63, 8), (96, 75, 24), (192, 60, 16)]
  expect tune.note_at(:big_drum, 0) is none
}
