import ./pepper { Pepper }
import ./staging { fail_an_encore, idle, play_out, won }
import ./tongue

test "every tongue can be brought to full chorus by dragging alone" {
  expect won(each(Pepper.all)).band.is_in_chorus()
}

test "every tongue can still be won after a gulp of water at the bite" {
  var round = Round(each(Pepper.all))
  round.bite()
  round.gulp_water()
  play_out(edit round)
  expect round.band.is_in_chorus()
}

fn wins_despite_gulp(pepper: Pepper, gulp_tick: Int) -> Bool {
  var round = Round(pepper)
  round.bite()
  var leader = Bandleader(round)
  while not round.band.is_in_chorus() and round.band.clock < 300 * 24 {
    if round.band.clock == gulp_tick { round.gulp_water() }
    round.tick(leader.play(round))
  }

  round.last_gulp == gulp_tick and round.band.is_in_chorus()
}

test "every tongue can still be won after a gulp at any stage, from the parking to the last bar" {
  set_time_limit(120s)
  undisturbed = won(each(Pepper.all))
  expect wins_despite_gulp(undisturbed.pepper, (undisturbed.band.clock - 48) * each(1..=4) / 4)
}

test "the gulps that once left the bandleader stuck for good no longer do" {
  set_time_limit(120s)
  (pepper, tick) =
    each((Pepper.fatalii, 528), (Pepper.ghost, 528), (Pepper.ghost, 770), (Pepper.ghost, 864))
  expect wins_despite_gulp(pepper, tick)
}

test "after a gulp in the finale, the bandleader parks again before it rings a touchy alarm" {
  var round = Round(:cayenne)
  round.bite()
  var leader = Bandleader(round)
  for _ in 0..20 * 24 { round.tick(leader.play(round)) }
  expect leader.is_finale
  round.gulp_water()
  expect leader.plan(round) is none
  expect not leader.is_finale
}

// Tops up the last `count` rings, which are the quickest to tire, until they're all numb at once.
fn overwhelm(edit round: Round, count: Int) {
  first = round.seats.size - count
  rings = round.seats.map(seat => Reserve { place: seat.ring() })
  while round.band.alarms[first..].any(alarm => alarm.phase != :numb) {
    expect round.band.clock < 600 * 24
    round.tick(none)
    seat = round.seats[first..].first_where(seat => round.flock.count_in(seat.ring()) < seat.need)
      else continue
    drag = errand.fetch(round, seat.ring(), seat.need, rings) else continue
    for tick in 0..48 {
      round.tick(drag.from.mix(drag.to, min(F64(tick) / 40.0, 1.0)))
    }
  }
}

fn with_one_alarm_numb(pepper: Pepper) -> Round {
  var round = Round(pepper)
  round.bite()
  idle(edit round, 2)
  overwhelm(edit round, 1)
  round
}

test "every tongue can be won by dragging alone after one alarm, or every alarm, has gone numb" {
  set_time_limit(120s)
  var round = with_one_alarm_numb(each(Pepper.all))
  if each(false, true) { overwhelm(edit round, round.seats.size) }
  play_out(edit round)
  expect round.band.is_in_chorus()
}

test "every tongue can be won after paying for one rescue by yogurt" {
  set_time_limit(120s)
  var round = with_one_alarm_numb(each(Pepper.all))
  round.spoon_yogurt(round.seats[round.seats.size - 1].ring().center)
  play_out(edit round)
  expect round.band.is_in_chorus() and round.spark_count() <= 940
}

test "the bandleader presses only on the tongue, and drags no faster than the arrow keys can" {
  var round = Round(each(Pepper.all))
  round.bite()
  var leader = Bandleader(round)
  var last_press: Point? = none
  for _ in 0..45 * 24 {
    press = leader.play(round)
    if press is some(point) {
      expect distance(point, tongue.nearest(point)) < 1e-9
      expect distance(point, last_press else point) <= 480.0 * round.pepper.tick_seconds()
    }

    round.tick(press)
    last_press = press
  }
}

test "on the hottest tongues, an alarm goes numb if nothing is parked" {
  var round = Round(each(Pepper.scotch_bonnet, Pepper.fatalii, Pepper.ghost))
  round.bite()
  var leader = Bandleader(round)
  while not round.band.is_in_chorus() and round.band.alarms.all(alarm => alarm.phase != :numb) {
    leader.is_finale = true
    round.tick(leader.play(round))
  }

  expect not round.band.is_in_chorus()
}

fn answers_six(edit round: Round, seed: Int) -> Bool {
  round.start_encore(seed)
  var leader = Bandleader(round)
  while round.encore is some(encore) and encore.score < 6 and not encore.is_over() {
    round.tick(leader.play(round))
  }

  round.encore?.score == 6
}

test "by dragging alone, the bandleader answers six calls of an encore on every tongue" {
  set_time_limit(120s)
  var round = won(each(Pepper.all))
  expect answers_six(edit round, each(1000, 1001)) and round.spark_count() == 1000
}

test "it answers six calls of a later encore too, on every tongue" {
  set_time_limit(120s)
  var round = won(each(Pepper.all))
  fail_an_encore(edit round)
  expect answers_six(edit round, 1002) and round.spark_count() == 1000
}

test "the encores in which the bandleader once ran out of loose sparks now go well" {
  set_time_limit(120s)
  seed = each(283, 377, 413)
  var round = won(:ghost)

  // slow/many_encores.stet found these. It leaves the offer waiting for this many ticks, so that
  // each seed finds the sparks somewhere else, and the same wait here makes it the same encore.
  for _ in 0..seed * seed % 4801 { round.tick(none) }
  expect answers_six(edit round, seed)
}
