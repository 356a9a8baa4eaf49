// What the dancers may call for, and how long they wait for it. A call has a Bool for each seat,
// which is true if that player should play.
import random { Rng }
import ./pepper { Seat }

const first_beats = 60
const beats_lost_per_call = 3
const fewest_beats = 8

const calls_per_whole_band = 4
const most_touchy = 2

// Calls are numbered from 1.
pub fn beats_allowed(number: Int) -> Int {
  require number >= 1
  claim result * 24 == ticks_allowed(number)

  max(first_beats - beats_lost_per_call * (number - 1), fewest_beats)
}

pub spec fn ticks_allowed(number: Int) -> Int {
  24 * if number <= 18 { 63 - 3 * number } else { 8 }
}

pub spec fn is_allowed(call: [Bool], number: Int, seats: [Seat], last: [Bool]) -> Bool {
  call.size == seats.size
    and if number % 4 == 0 {
      every is_called in call { is_called }
    } else {
      touchy = range_list(0, seats.size).count(i => call[i] and seats[i].is_touchy())
      call.has(true) and call.has(false) and call != last and touchy <= 2
    }
}

// Every call that the rules allow is as likely as any other.
pub fn draw(number: Int, seats: [Seat], last: [Bool], edit rng: Rng) -> List<Bool> {
  claim is_allowed(result, number, seats, last)

  if number % calls_per_whole_band == 0 { return List.filled(seats.size, true) }

  loop {
    var call = List<Bool>()
    for _ in seats { call.push(rng.chance(0.5)) }
    is_some_of_them = call.has(true) and call.has(false)
    if is_some_of_them and call != last and touchy_count(call, seats) <= most_touchy { return call }
  }
}

pub fn players(call: [Bool], seats: [Seat]) -> List<Seat> {
  require call.size == seats.size

  List.filled_by(seats.size, i => i).filter(i => call[i]).map(i => seats[i])
}

fn touchy_count(call: [Bool], seats: [Seat]) -> Int { players(call, seats).count(Seat.is_touchy) }
