test "one donor can't fill the museum, though many can" {
  var museum = Museum()
  for n in 0..100 { museum.add("thing {n}", "donor-0") }
  expect museum.add("comb", "donor-0") fails :too_many_donations

  for n in 100..1_000 { museum.add("thing {n}", "donor-{n / 100}") }
  expect museum.add("comb", "ann") fails :museum_full
}
