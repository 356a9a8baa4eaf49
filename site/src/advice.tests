import ./round { bitten, in_the_last_bar, overwhelmed, thinned }

test "the opening advice gives way to a warning, from 199 sparks to spare down to none" {
  round = bitten(:ghost)
  expect advice(thinned(round, 790)) == Advice { text: opening(:ghost) }
  for (left, start) in [(789, "Only 199 sparks"), (591, "Only 1 spark"), (590, "No sparks")] {
    text = "{start} to spare, so a full chorus will be hard. Gather the strays, or start over."
    expect advice(thinned(round, left)) == Advice { text, is_warning: true }
    expect not thinned(round, left).is_too_cool()
  }

  lost = thinned(round, 589)
  expect lost.is_too_cool()
  expect advice(lost) == Advice { text: "The yogurt has left too few sparks for a full chorus." }
}

test "all other advice comes before the warning" {
  short = thinned(bitten(:jalapeno), 460)
  expect advice(short).text.starts_with("Only 150 sparks to spare")
  for (given, start) in [
    (advice(Round(:jalapeno)), "Bite the chili"),
    (advice(short, has_spoon: true), "Drop the yogurt"),
    (advice(short, has_leader: true), "The bandleader is showing you how."),
    (advice(thinned(overwhelmed(), 460)), "Tin whistle: numb!"),
    (advice(thinned(in_the_last_bar(:jalapeno, 1), 460)), "That's everyone!"),
    (advice(thinned(in_the_last_bar(:jalapeno, 96), 460)), "Full chorus!"),
  ] {
    expect given.text.starts_with(start) and not given.is_warning
  }
}
