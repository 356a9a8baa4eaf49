// Each pepper's tune. They're our own, and only borrow the feel of the styles that they're named
// for.
import ../pepper { Pepper }
import ./tune { Tune }

const palm_wine = Tune {
  style: "Palm-wine",
  tonic: 60,
  mode: :major,
  groove: :straight,
  parts: [
    (:big_drum, "1...1...1...1... 1...1...1..1..1."),
    (:iron_bell, "1..5..5...3.5... 1..6..6...4.6... 1..5..5...3.5... 2..5..5...2.5..."),
    (:tin_whistle, "3.5.5-.35-6.5-.. 6.8.8-.68-6.4-.. 3.5.5-.35-8.5.3. 2-.32-5.2--.1-.."),
  ],
}

const highlife = Tune {
  style: "Highlife",
  tonic: 62,
  mode: :major,
  groove: :straight,
  parts: [
    (:big_drum, "1...1...1...1... 1...1...1...1.1."),
    (:iron_bell, "..5.5.5...5.5.1."),
    (:log_drum, "1..1..3.5..5.3.. 1..1..3.5...8.5. 4..4..6.8..8.6.. 5..5..2.5.4.3.2."),
    (:tin_whistle, "8-.8.5.35-..3.5. 8-.8.9.a9-8.5-.. 6-.6.8.68-..6.8. 9-.9.7.55---...."),
  ],
}

const marrabenta = Tune {
  style: "Marrabenta",
  tonic: 58,
  mode: :major,
  groove: :rolling,
  parts: [
    (:big_drum, "1..1..1..1.. 1..1..1..1.1"),
    (:ankle_bells, "5.15.15.1511"),
    (:log_drum, "1.13..5.53.. 4.46..8.86.. 5.57..9.97.. 5..5.43..2.."),
    (:chimes, "135.85.35.53 146.86.46.64 257.97.57.75 257.975.4.2."),
    (:tin_whistle, "8-58-9a--8-. 8-68-98--6-. 7-57-89--7-5 9-87-65---.."),
  ],
}

const soca = Tune {
  style: "Soca",
  tonic: 60,
  mode: :major,
  groove: :straight,
  parts: [
    (:big_drum, "1...1...1...1..."),
    (:iron_bell, "1.551.551.551.55"),
    (:talking_drum, "...5..1....5..1. ...5..1...585.1."),
    (:log_drum, "1..1..5.1..3..5. 4..4..8.4..6..8. 5..5..2.5..7..5. 1..1..5.8.5.3.2."),
    (:chimes, "..35..58..35..58 ..46..68..46..68 ..57..79..57..79 ..58..8a..c.a.8."),
    (:tin_whistle, "a-.a-.8.5-.8-.a. b-.b-.8.6---.... 9-.9-.7.5-.7-.9. a-.9-.8.8---...."),
  ],
}

const bembe = Tune {
  style: "Bembé",
  tonic: 62,
  mode: :dorian,
  groove: :rolling,
  parts: [
    (:big_drum, "1..1..1..1.. 1..1..1.11.."),
    (:iron_bell, "1.5.55.5.5.5"),
    (:ankle_bells, "511511511511"),
    (:log_drum, "1..1.35..3.1 4..4.68..6.4 1..1.35..7.8 7..5.43..2.."),
    (:chimes, ".58.58.57.53 .68.68.69.64 .58.58.57.53 .79.79.57.42"),
    (:tin_whistle, "8--7-58-a8-. 9--8-64---.. 8--7-58-ac-a 9-79-75---.."),
    (:pea_whistle, "1-....1.1... 1-.1-.1.11.."),
  ],
}

const carnival = Tune {
  style: "Carnival",
  tonic: 57,
  mode: :minor,
  groove: :straight,
  parts: [
    (:big_drum, "1..11...1..11... 1..11...1..11.1."),
    (:iron_bell, "8.8.5.55.8.85.5."),
    (:ankle_bells, "5115511551155115"),
    (:talking_drum, "..5...1...5..8.. ..5...1..85.51.1"),
    (:log_drum, "1..1..5.8..5..1. 6..6..3.6..8..6. 3..3..7.a..7..3. 7..7..4.7.5.4.2."),
    (:chimes, "1.35.8.53.58.5.3 1.36.8.63.68.6.3 3.57.a.75.7a.7.5 2.47.9.74.79.7.4"),
    (:tin_whistle, "c-.c-.a.8-a.c-.. a-.a-.8.6-8.a-.. c-.c-.a.7-a.c.a. b-.a-.9.7---9-b."),
    (:pea_whistle, "5-..5-..5.5.5... 5-.....5.5..5-.."),
  ],
}

pub table tune_for(pepper: Pepper) -> Tune {
  :jalapeno      => palm_wine
  :cayenne       => highlife
  :piri_piri     => marrabenta
  :scotch_bonnet => soca
  :fatalii       => bembe
  :ghost         => carnival
}

test "every alarm has a part, and every bar of it is the right length and has a note" {
  pepper = each(Pepper.all)
  song = tune_for(pepper)
  players = song.parts.map(((player, _)) => Int(player))
  expect players.sorted() == pepper.seats().map(seat => Int(seat.player)).sorted()
  for (_, part) in song.parts {
    for bar in part.split(' ') {
      expect bar.size == 4 * song.groove.steps_per_beat and bar.bytes.any(mark => mark.is_digit())
      expect bar.bytes.all(mark => mark is '1'..='9' | 'a'..='c' | '-' | '.')
    }
  }
}
