// The peppers, from mild to fierce, and the tongue that goes with each.
import vectors { vec2 }
import ./alarm { Need, Stamina }
import ./beat { ticks_per_beat }
import ./plane { Circle, Point }
import ./player { Player }
import ./tongue

pub const sparks_per_bite = 1000

// `tempo` is in beats a minute. `fidget` is how fast its sparks dart about when they're left alone.
pub table Pepper | title: Str      | tempo: Int | fidget: F64 {
  jalapeno       | "Jalapeño"      | 100        | 0.7
  cayenne        | "Cayenne"       | 108        | 0.8
  piri_piri      | "Piri-piri"     | 114        | 0.9
  scotch_bonnet  | "Scotch bonnet" | 120        | 1.0
  fatalii        | "Fatalii"       | 126        | 1.1
  ghost          | "Ghost pepper"  | 132        | 1.2
}

pub fn Pepper.tick_seconds(self) -> F64 { 60.0 / F64(@tempo * ticks_per_beat) }

// Where one alarm sits on the tongue, and what it's like.
pub data Seat { player: Player, x: Int, y: Int, need: Need, stamina: Stamina }

pub fn Seat.radius(self) -> Int { 40 + @need / 5 }

pub fn Seat.ring(self) -> Circle {
  // The layout is proved in whole numbers, and this is the same circle.
  claim result.center.x == F64(@x) and result.center.y == F64(@y)
  claim result.radius == F64(@radius())

  Circle { center: vec2(F64(@x), F64(@y)), radius: F64(@radius()) }
}

pub fn Seat.is_touchy(self) -> Bool { @stamina <= 20 }

pub fn Pepper.seats(self) -> List<Seat> {
  // Every tongue has sparks enough for all of its alarms at once, and a quarter to spare.
  claim result.size >= 3 and result.sum(seat => seat.need) <= 750

  // The sparks can reach all of every ring, and no two rings overlap.
  claim every seat in result { tongue.holds(seat.x, seat.y, seat.radius()) }
  claim every i in 0..result.size {
    every j in 0..i { are_apart(result[i], result[j]) }
  }

  match self {
    :jalapeno => [
      Seat { player: :big_drum, x: 430, y: 810, need: 110, stamina: 96 },
      Seat { player: :iron_bell, x: 215, y: 340, need: 100, stamina: 80 },
      Seat { player: :tin_whistle, x: 645, y: 340, need: 100, stamina: 64 },
    ]
    :cayenne => [
      Seat { player: :big_drum, x: 195, y: 560, need: 110, stamina: 96 },
      Seat { player: :log_drum, x: 665, y: 560, need: 110, stamina: 80 },
      Seat { player: :iron_bell, x: 300, y: 810, need: 90, stamina: 64 },
      Seat { player: :tin_whistle, x: 560, y: 810, need: 70, stamina: 10 },
    ]
    :piri_piri => [
      Seat { player: :big_drum, x: 185, y: 590, need: 110, stamina: 96 },
      Seat { player: :log_drum, x: 675, y: 590, need: 110, stamina: 80 },
      Seat { player: :ankle_bells, x: 430, y: 290, need: 90, stamina: 64 },
      Seat { player: :chimes, x: 190, y: 290, need: 60, stamina: 8 },
      Seat { player: :tin_whistle, x: 670, y: 290, need: 60, stamina: 7 },
    ]
    :scotch_bonnet => [
      Seat { player: :big_drum, x: 175, y: 280, need: 100, stamina: 112 },
      Seat { player: :iron_bell, x: 685, y: 280, need: 100, stamina: 96 },
      Seat { player: :log_drum, x: 430, y: 610, need: 90, stamina: 80 },
      Seat { player: :talking_drum, x: 165, y: 640, need: 60, stamina: 11 },
      Seat { player: :chimes, x: 695, y: 640, need: 60, stamina: 9 },
      Seat { player: :tin_whistle, x: 430, y: 875, need: 60, stamina: 7 },
    ]
    :fatalii => [
      Seat { player: :big_drum, x: 175, y: 280, need: 100, stamina: 128 },
      Seat { player: :log_drum, x: 390, y: 280, need: 90, stamina: 112 },
      Seat { player: :ankle_bells, x: 340, y: 850, need: 90, stamina: 96 },
      Seat { player: :iron_bell, x: 545, y: 845, need: 80, stamina: 80 },
      Seat { player: :chimes, x: 630, y: 275, need: 60, stamina: 10 },
      Seat { player: :tin_whistle, x: 700, y: 470, need: 60, stamina: 8 },
      Seat { player: :pea_whistle, x: 690, y: 675, need: 60, stamina: 6 },
    ]
    :ghost => [
      Seat { player: :big_drum, x: 165, y: 620, need: 100, stamina: 144 },
      Seat { player: :log_drum, x: 695, y: 620, need: 90, stamina: 128 },
      Seat { player: :iron_bell, x: 235, y: 810, need: 80, stamina: 112 },
      Seat { player: :ankle_bells, x: 625, y: 810, need: 80, stamina: 96 },
      Seat { player: :talking_drum, x: 165, y: 415, need: 60, stamina: 12 },
      Seat { player: :chimes, x: 300, y: 262, need: 60, stamina: 10 },
      Seat { player: :tin_whistle, x: 560, y: 262, need: 60, stamina: 8 },
      Seat { player: :pea_whistle, x: 695, y: 415, need: 60, stamina: 6 },
    ]
  }
}

spec fn are_apart(a: Seat, b: Seat) -> Bool {
  (across, down, reach) = (a.x - b.x, a.y - b.y, a.radius() + b.radius())
  across * across + down * down > reach * reach
}

// Where the chili lies, and so where its sparks spill from.
pub fn Pepper.bite_point(self) -> Point {
  match self {
    :jalapeno => vec2(430.0, 520.0)
    :cayenne | :scotch_bonnet => vec2(430.0, 350.0)
    :piri_piri => vec2(430.0, 780.0)
    :fatalii => vec2(270.0, 565.0)
    :ghost => vec2(430.0, 680.0)
  }
}

pub fn Pepper.hotter(self) -> Pepper? { Pepper.all.get(Int(self) + 1) }

expect Pepper.jalapeno.hotter() == Pepper.cayenne and Pepper.ghost.hotter() is none
expect Pepper.all.map(pepper => pepper.seats().size) == [3, 4, 5, 6, 7, 8]
expect Pepper.all.map(pepper => pepper.seats().count(Seat.is_touchy)) == [0, 1, 2, 3, 3, 4]
