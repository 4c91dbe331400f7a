const now = Moment.epoch()

test "one donor can't fill the museum, though many can" {
  var museum = Museum()
  for n in 0..100 { museum.add("thing {n}", "donor-0", now) }
  expect museum.add("comb", "donor-0", now) fails :too_many_donations

  for n in 100..1_000 { museum.add("thing {n}", "donor-{n / 100}", now) }
  expect museum.add("comb", "ann", now) fails :museum_full
}

fn has(phrase: Str) -> WordedClue {
  WordedClue { clue: Clue { about: "have {phrase}", holds: true } }
}

test "one witness can't fill an object's label, and a full label can still be confirmed" {
  var museum = Museum()
  museum.add("comb", "ann", now)
  for n in 0..100 { _ = museum.vouch("comb", has("part {n}"), "witness-0") }
  expect museum.vouch("comb", has("teeth"), "witness-0") fails :too_many_vouches
  expect museum.vouch("comb", has("part 0"), "witness-0") succeeds

  for n in 100..300 {
    _ = museum.vouch("comb", has("part {n}"), "witness-{n / 100}")
  }

  expect museum.vouch("comb", has("teeth"), "ann") fails :too_many_facts
  expect museum.vouch("comb", has("part 0"), "ann").verdict() == true

  _ = museum.retract("comb", has("part 1").clue, "witness-0")
  expect museum.vouch("comb", has("teeth"), "ann") succeeds
}
