import ./worlds

// Whether these of the first object's traits make a fair riddle.
fn is_fair_in(rows: [Str], columns: [Int]) -> Bool {
  world = worlds.drawn(rows)
  hints = columns.map(column => (column, world[0][column]))
  is_fair(worlds.museum_of(world), worlds.riddle_of(0, hints))
}

expect is_fair_in(["yn", "yy", "nn"], [0, 1])
expect not is_fair_in(["yn", "yy", "nn"], [0])     // The second object fits too.
expect not is_fair_in(["yn", "y?", "nn"], [0, 1])  // It might.
expect not is_fair_in(["y?", "yy", "nn"], [0, 1])  // The answer might not.
expect not is_fair_in(["yn", "ny", "nn"], [0, 1])  // The first clue is enough.
expect not is_fair_in(["y"], [0])                  // With one object, no clue is needed.

test "the check agrees with the model" (seed: u64) {
  world = worlds.random_world(seed)
  museum = worlds.museum_of(world)
  for answer, row in world {
    for hints in worlds.hint_sets(row) {
      expect is_fair(museum, worlds.riddle_of(answer, hints))
        == worlds.is_good_riddle(world, answer, hints)
    }
  }
}

test "the donor of the answer is a contributor, and other donors aren't" {
  museum = worlds.museum_of(worlds.drawn(["yy", "ny"]))
  found = contributors(museum, worlds.riddle_of(0, [(0, :yes)]))
  expect found.keys().sorted() == ["donor-0", "witness-0-0", "witness-0-1"]
}
