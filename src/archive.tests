import codec
import ./worlds

test "clues that were used can't be used again, even for another answer" {
  var archive = Archive()
  hints: List<worlds.Hint> = [(0, :yes), (1, :no)]
  museum = worlds.museum_of(worlds.drawn(["yn", "yy", "nn"]))
  expect not archive.record(museum, worlds.riddle_of(1, hints))
  expect archive.record(museum, worlds.riddle_of(0, hints))
  expect not archive.record(museum, worlds.riddle_of(0, hints.reversed()))

  changed = worlds.museum_of(worlds.drawn(["yy", "yn", "nn"]))
  expect riddles.is_fair(changed, worlds.riddle_of(1, hints))
  expect not archive.record(changed, worlds.riddle_of(1, hints))
  expect archive.record(changed, worlds.riddle_of(0, [(1, :yes)]))
}

// If this changed, every riddle in a saved game could be asked again.
expect codec.hex(digest([worlds.clue(0, true), worlds.clue(1, false)]))
  == "b8a228d52d15e6eb2c065a1f5f711d9dd6f01d01acc12313c83ada9787d2f088"

// The order of the clues goes into that digest, so it can't change either.
expect worlds.clue(0, true) < worlds.clue(1, false)
