// The rules that every change to the stored game has to follow, whichever code makes it.
part of state

pub State is saved_state.Stored {
  // This runs after every change, and nothing is saved if a rule is broken. `keeps_rule` makes that
  // check, and the `proved require` after it proves that no change can fail it.
  fn rules(before: State, after: State, edit tx: saved_state.Tx) {
    var kept = tx.keeps_rule("she never forgets a riddle", keeps_archive(before, after))
    proved require kept

    kept = tx.keeps_rule(
      "a traveler's riddle is fair, new and recorded",
      asks_sound_riddles(before, after),
    )
    proved require kept

    kept = tx.keeps_rule(
      "a riddle goes to the first in line, with two guesses",
      asks_in_turn(before, after),
    )
    proved require kept

    // This one is only checked, since nothing is proved of how hearing.stet reads a text. It's a
    // second opinion on `clues.recite`, which has a claim of its own.
    tx.guard_rule("a riddle's text says exactly its clues", recites_truly(before, after))

    kept = tx.keeps_rule(
      "nobody loses a passage or a credit",
      every_player(before, after, players.keeps_earnings),
    )
    proved require kept

    kept = tx.keeps_rule(
      "a passage is earned only by solving a riddle",
      every_player(before, after, players.earns_passage_by_riddle),
    )
    proved require kept

    kept = tx.keeps_rule(
      "an open riddle stays as it was asked until it ends",
      every_player(before, after, players.keeps_open_riddle),
    )
    proved require kept

    kept = tx.keeps_rule(
      "the museum's revision rises with its material",
      museum.has_right_revision(before.museum, after.museum),
    )
    proved require kept

    kept = tx.keeps_rule(
      "everything with a confirmed fact is in the museum",
      museum.shows_all_described(before.museum, after.museum),
    )
    proved require kept

    kept = tx.keeps_rule(
      "nobody is asked more than 100 riddles in a day",
      counts_riddles(before, after, tx.now),
    )
    proved require kept

    kept = tx.keeps_rule("a past riddle never changes", keeps_history(before, after))
    proved require kept

    kept = tx.keeps_rule(
      "a riddle that ends enters the history as it was asked",
      records_endings(before, after),
    )
    proved require kept

    // These two are only proved. They're spec functions over every player, which can't run. The
    // `if` lets off the tests that break rules on purpose, and package.stet lets no other code skip
    // a proof.
    if not tx.skips_proof {
      proved require if before.hides_open_riddles() { after.hides_open_riddles() }
      proved require every name: PlayerName {
        players.spares_solvers(before.players.row(name), after.players.row(name))
      }
    }
  }
}

// ## Asking a riddle

fn keeps_archive(before: State, after: State) -> Bool {
  after.archive.asked.all_old_rows(before.archive.asked, _ => false)
}

fn asks_sound_riddles(before: State, after: State) -> Bool {
  after.players.all_new_values(
    before.players,
    player => player.trial?.riddle,
    riddle => if riddle is some(asked) { is_properly_asked(before, after, asked) } else { true },
  )
}

fn is_properly_asked(before: State, after: State, riddle: Riddle) -> Bool {
  riddles.is_fair(after.museum, riddle)
    and not before.archive.has(riddle)
    and after.archive.has(riddle)
}

// Two travelers who were given one riddle in the same change would both pass `asks_sound_riddles`.
fn asks_in_turn(before: State, after: State) -> Bool {
  after.players.all_changes(before.players, (name, was, became) => {
    if was?.trial is none and became?.trial is some(trial) {
      begins_properly(before, after, name, trial)
    } else {
      true
    }
  })
}

// A connection notices a new riddle by its number, and a guess is judged by its revision.
fn begins_properly(before: State, after: State, name: PlayerName, trial: Trial) -> Bool {
  before.line.first() == name
    and not trial.is_last_guess
    and trial.number == after.archive.asked.size()
    and trial.museum_revision == after.museum.revision
}

fn recites_truly(before: State, after: State) -> Bool {
  after.players.all_new_values(
    before.players,
    player => player.trial,
    trial => if trial is some(it) { hearing.clues_in(it.recital) == it.riddle.clues } else { true },
  )
}

fn counts_riddles(before: State, after: State, store_time: Moment) -> Bool {
  tally.never_falls(before.tally, after.tally)
    and after.players.all_changes(before.players, (name, was, became) => {
      if was?.trial is none and became?.trial is not none {
        before.tally.asked_today(name, store_time)
          < after.tally.asked_today(name, store_time)
          <= 100
      } else {
        true
      }
    })
}

// ## Players

// Whether the rule holds of each player whose record has changed.
inline fn every_player(before: State, after: State, rule: fn(Player?, Player?) -> Bool) -> Bool {
  after.players.all_changes(before.players, (_, was, became) => rule(was, became))
}

// ## The history

fn keeps_history(before: State, after: State) -> Bool {
  after.history.riddles.all_old_rows(before.history.riddles, _ => false)
}

fn records_endings(before: State, after: State) -> Bool {
  after.players.all_changes(before.players, (_, was, became) => {
    if was?.trial is some(trial) and became?.trial is none {
      after.history.has(trial)
    } else {
      true
    }
  })
}

// The harm to rule out: the history gives away the answer to a riddle that's still open. That no
// two riddles share a number is part of this, since one of them could end before the other.
spec fn State.hides_open_riddles(self) -> Bool {
  last = @archive.asked.size()
  (every number: Int { @history.riddles.row(number) is none or number <= last })
    and every name: PlayerName {
      if @trial_of(name) is some(trial) {
        trial.number <= last
          and @history.riddles.row(trial.number) is none
          and every other: PlayerName { other == name or @trial_of(other)?.number != trial.number }
      }
    }
}

pub proof fn a_new_game_hides_open_riddles() { claim State {}.hides_open_riddles() }
