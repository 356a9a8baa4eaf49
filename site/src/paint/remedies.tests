// What the spoon said, and the sparks that were lost when it fell and by the time it had soaked in.
data Bill { tag: Text, at_once: Int, in_all: Int }

fn bill_for(center: Point, ticks_since_bite: Int) -> Bill {
  var round = Round(:jalapeno)
  round.bite()
  for _ in 0..ticks_since_bite { round.tick(none) }
  tag = price_tag(round, center)
  round.spoon_yogurt(center)
  at_once = round.quenched
  for _ in 0..24 { round.tick(none) }
  Bill { tag, at_once, in_all: round.quenched }
}

test "the spoon warns that a spoonful in the flock can cost more than it covers" {
  expect bill_for(vec2(430.0, 520.0), 72) == Bill { tag: "costs 148+", at_once: 148, in_all: 192 }
}

test "the spoon's price is true wherever and whenever it falls" (across: i8, down: i8, ticks: u8) {
  set_time_limit(120s)
  bill = bill_for(vec2(430.0, 520.0) + vec2(F64(across), F64(down)) * 2.0, ticks)
  expect bill.tag == "costs {bill.at_once}+" and bill.in_all >= bill.at_once
}
