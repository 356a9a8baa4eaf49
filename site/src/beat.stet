// The rules count time in ticks, which are fractions of a beat. They know nothing of seconds, so a
// faster tune makes the whole game faster.

// A beat of this length divides evenly into both three and four.
pub const ticks_per_beat = 24
pub const beats_per_bar = 4
pub const ticks_per_bar = ticks_per_beat * beats_per_bar

pub fn is_on_beat(tick: Int) -> Bool { tick % ticks_per_beat == 0 }
