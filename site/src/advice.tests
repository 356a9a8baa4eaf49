import ./bandleader { Bandleader }
import ./round { recalled, thinned }
import ./staging {
  bitten, calling_for, fail_an_encore, idle, in_the_last_bar, overwhelmed, silence, spooned_down,
  won,
}

test "the opening advice gives way to a warning, from 199 sparks to spare down to none" {
  round = bitten(:ghost)
  expect advice(thinned(round, 790)) == Advice { text: opening(:ghost) }
  for (left, start) in [(789, "Only 199 sparks"), (591, "Only 1 spark"), (590, "No sparks")] {
    text = "{start} to spare, so a full chorus will be hard. Gather the strays, or start over."
    expect advice(thinned(round, left)) == Advice { text, is_warning: true }
    expect not thinned(round, left).is_lost_to_yogurt()
  }

  lost = thinned(round, 589)
  expect lost.is_lost_to_yogurt()
  expect advice(lost) == Advice { text: "The yogurt has left too few sparks for a full chorus." }
}

test "all other advice comes before the warning" {
  short = thinned(bitten(:jalapeno), 460)
  expect advice(short).text.starts_with("Only 150 sparks to spare")
  for (given, start) in [
    (advice(Round(:jalapeno)), "Bite the chili"),
    (advice(short, has_spoon: true), "Drop the yogurt"),
    (advice(short, has_leader: true), "The bandleader is showing you how."),
    (advice(thinned(overwhelmed(), 460)), "Tin whistle: numb!"),
    (advice(thinned(in_the_last_bar(:jalapeno, 1), 460)), "That's everyone!"),
    (advice(thinned(in_the_last_bar(:jalapeno, 96), 460)), "Full chorus!"),
  ] {
    expect given.text.starts_with(start) and not given.is_warning
  }
}

test "a round that's warned goes on, and the warning goes once every ring is filled" {
  var round = thinned(bitten(:jalapeno), 460)
  var leader = Bandleader(round), heard = List<Text>()
  for _ in 0..100 * 24 {
    round.tick(leader.play(round))
    text = advice(round).text
    if heard.last() != text { heard.push(text) }
  }

  expect heard == [
    "Only 150 sparks to spare, so a full chorus will be hard. Gather the strays, or start over.",
    "That's everyone! Hold it for one bar.",
    "Full chorus! The band plays on for as long as you like.",
  ]
}

test "the advice for a numb ring recommends yogurt only with 200 sparks to spare" {
  round = overwhelmed()
  expect advice(thinned(round, 580)).text
    == "Tin whistle: numb! Drag the sparks out for a rest, or spoon on yogurt."
  expect advice(thinned(round, 579)).text == "Tin whistle: numb! Drag the sparks out for a rest."
}

test "the spoon's advice ends with the spare, which is never below 0, until the round is won" {
  round = bitten(:ghost)
  for (left, shown) in [(1000, 410), (809, 219), (591, 1), (590, 0), (400, 0)] {
    given = advice(thinned(round, left), has_spoon: true)
    expect given.text.ends_with("touches is lost. Sparks to spare: {shown}.")
  }

  expect advice(in_the_last_bar(:jalapeno, 95), has_spoon: true).text.ends_with("to spare: 690.")
  expect advice(in_the_last_bar(:jalapeno, 96), has_spoon: true).text.ends_with("touches is lost.")
}

test "an encore's advice names the call, and says when it's being met" {
  var round = calling_for(won(:jalapeno), [0, 1])
  expect advice(round).text == "The dancers call for: Big drum, Iron bell. Nobody else!"
  silence(edit round, 2)
  hold = "That's the call! Hold it for one bar."
  expect advice(thinned(round, 400), has_leader: each(false, true)) == Advice { text: hold }
  expect advice(round, has_spoon: true).text == "{hold} Sparks to spare: 690."
}

test "an encore has the warning and the spoon's spare, until yogurt ends it" {
  round = calling_for(won(:ghost), [0])
  expect not advice(thinned(round, 790)).is_warning and advice(thinned(round, 789)).is_warning
  expect advice(round, has_spoon: true).text.ends_with("touches is lost. Sparks to spare: 410.")
  expect advice(spooned_down(round, 589)).text.starts_with("The encore is over.")
}

test "answering call 4 for the whole band is no chorus, and the encore goes on" {
  var round = won(:jalapeno)
  round.start_encore(0)
  var leader = Bandleader(round), heard = List<Text>()
  while round.encore?.score != 4 {
    round.tick(leader.play(round))
    text = advice(round).text
    expect not text.contains("That's everyone!") and not text.contains("Full chorus!")
    if round.encore?.number() == 4 and heard.last() != text { heard.push(text) }
  }

  expect heard == ["The dancers call for the whole band!", "That's the call! Hold it for one bar."]
  energy = round.band.alarms[0].energy
  round.tick(none)
  expect round.band.ringing_count() == 3 and round.band.alarms[0].energy == energy - 1
  expect round.encore?.number() == 5 and advice(round).text.starts_with("The dancers call for: ")
}

test "the advice after an encore names Encore again, but only while that's on offer" {
  var round = won(:ghost)
  no_offer = "The encore is over. Play the pepper again for another."
  expect advice(spooned_down(calling_for(round, [0]), 589)).text == no_offer
  fail_an_encore(edit round)
  expect advice(spooned_down(round, 590))
    == Advice { text: "The encore is over. Choose “Encore again” for another go at the calls." }
  expect advice(spooned_down(round, 589)).text == no_offer
}

const rest_or_yogurt = "numb! Drag the sparks out for a rest, or spoon on yogurt."

// The encore's first call is for these seats, and nobody has touched the tongue for 13 beats.
fn left_alone(pepper: Pepper, seats: [Int]) -> Round {
  var round = calling_for(won(pepper), seats)
  idle(edit round, 13)
  for reading in readings(round) {
    expect reading.status() == if reading.seat.is_touchy() { :numb } else { :playing }
  }

  round
}

test "in an encore, the advice names a numb whistle only if the call includes it" {
  expect advice(left_alone(:cayenne, [0])).text == "The dancers call for: Big drum. Nobody else!"
  expect advice(left_alone(:cayenne, [0, 3])).text == "Tin whistle: {rest_or_yogurt}"
}

test "of four numb rings, the advice names the first that's called" {
  round = left_alone(:ghost, [0, 7])
  expect advice(round).text == "Pea whistle: {rest_or_yogurt}"
  expect advice(recalled(round, List.filled(8, true))).text == "Talking drum: {rest_or_yogurt}"
}

test "a numb ring that isn't called doesn't hold back the warning" {
  round = thinned(left_alone(:ghost, [0]), 740)
  expect readings(round)[5].status() == :numb and readings(round)[1].status() == :playing
  expect advice(round).is_warning and advice(round).text.starts_with("Only 150 sparks to spare")
}
