import ./pepper { Pepper }

expect [1, 2, 3, 4, 18, 19, 30].map(beats_allowed) == [60, 57, 54, 51, 9, 8, 8]

fn first_calls(seats: [Seat], seed: Int) -> List<List<Bool>> {
  var rng = random.new(seed), calls = List<List<Bool>>()
  for number in 1..=13 {
    calls.push(draw(number, seats, calls.last() else [], edit rng))
  }

  calls
}

test "every fourth call is for everyone, and the others keep their limits and vary" {
  seats = each(Pepper.all).seats()
  var encores = Set<List<List<Bool>>>()
  for seed in 0..200 {
    calls = first_calls(seats, seed)
    encores.add(calls)
    for i, call in calls {
      var (called, touchy) = (0, 0)
      for j, seat in seats {
        if call[j] { called += 1 }
        if call[j] and seat.stamina <= 12 { touchy += 1 }
      }

      expect (called == seats.size) == (i + 1 is 4 | 8 | 12)
      expect called == seats.size or (called >= 1 and touchy <= 2)
      expect i == 0 or call != calls[i - 1]
    }
  }

  expect encores.size == 200
}

test "any call that the rules allow can come" {
  // The ghost's four sturdy players make 16 groups, and up to two of its four touchy ones make 11.
  (pepper, count) = each((Pepper.jalapeno, 6), (Pepper.ghost, 16 * 11 - 1))
  expect Set.of(List.filled_by(3000, seed => first_calls(pepper.seats(), seed)[0])).size == count
}
