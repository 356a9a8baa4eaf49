import ./pepper { Pepper }

fn play_out(edit round: Round) {
  var leader = Bandleader(round)
  while not round.band.is_in_chorus() and round.band.clock < 200 * 24 {
    round.tick(leader.play(round))
  }
}

test "every tongue can be brought to full chorus by dragging alone" {
  var round = Round(each(Pepper.all))
  round.bite()
  play_out(edit round)
  expect round.band.is_in_chorus()
}

test "every tongue can still be won after a gulp of water" {
  var round = Round(each(Pepper.all))
  round.bite()
  round.gulp_water()
  play_out(edit round)
  expect round.band.is_in_chorus()
}

test "on the hottest tongues, an alarm goes numb if nothing is parked" {
  var round = Round(each(Pepper.scotch_bonnet, Pepper.fatalii, Pepper.ghost))
  round.bite()
  var leader = Bandleader { ..Bandleader(round), is_finale: true }
  while not round.band.is_in_chorus() and round.band.alarms.all(alarm => alarm.phase != :numb) {
    round.tick(leader.play(round))
  }

  expect not round.band.is_in_chorus()
}
