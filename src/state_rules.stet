// The rules that every change to the stored game has to follow, whichever code makes it.
part of state

pub State is saved_state.Stored {
  // This runs after every change, and nothing is saved if a rule is broken.
  fn rules(before: State, after: State, edit tx: saved_state.Tx) {
    archive_is_fixed = after.archive.asked.all_old_rows(before.archive.asked, _ => false)
    kept_archive = tx.keeps_rule("she never forgets a riddle", archive_is_fixed)
    proved require kept_archive

    riddles_are_sound = after.players.all_new_values(
      before.players,
      player => player.trial?.riddle,
      riddle => if riddle is some(asked) { is_properly_asked(before, after, asked) } else { true },
    )
    kept_riddles = tx.keeps_rule("a traveler's riddle is fair, new and recorded", riddles_are_sound)
    proved require kept_riddles

    // Two travelers who were given one riddle in the same change would both pass the rule above.
    trials_begin_properly = after.players.all_changes(before.players, (name, was, now) => {
      if was?.trial is none and now?.trial is some(trial) {
        begins_properly(before, after, name, trial)
      } else {
        true
      }
    })

    kept_turns =
      tx.keeps_rule("a riddle goes to the first in line, with two guesses", trials_begin_properly)
    proved require kept_turns

    recitals_are_true = after.players.all_new_values(
      before.players,
      player => player.trial,
      trial => if trial is some(it) {
        hearing.clues_in(it.recital) == it.riddle.clues
      } else {
        true
      },
    )
    tx.guard_rule("a riddle's text says exactly its clues", recitals_are_true)

    earnings_are_kept =
      after.players.all_changes(before.players, (_, was, now) => players.keeps_earnings(was, now))
    kept_earnings = tx.keeps_rule("nobody loses a passage or a credit", earnings_are_kept)
    proved require kept_earnings

    passages_are_earned = after.players.all_changes(
      before.players,
      (_, was, now) => players.earns_passage_by_riddle(was, now),
    )
    kept_passages =
      tx.keeps_rule("a passage is earned only by solving a riddle", passages_are_earned)
    proved require kept_passages

    riddles_stay_open = after.players.all_changes(
      before.players,
      (_, was, now) => players.keeps_open_riddle(was, now),
    )
    kept_open =
      tx.keeps_rule("an open riddle stays as it was asked until it ends", riddles_stay_open)
    proved require kept_open

    revision_is_right = museum.has_right_revision(before.museum, after.museum)
    kept_revision =
      tx.keeps_rule("the museum's revision rises with its material", revision_is_right)
    proved require kept_revision

    described_are_shown = museum.shows_all_described(before.museum, after.museum)
    kept_shown =
      tx.keeps_rule("everything with a confirmed fact is in the museum", described_are_shown)
    proved require kept_shown

    riddles_are_counted = tally.never_falls(before.tally, after.tally)
      and after.players.all_changes(before.players, (name, was, now) => {
        if was?.trial is none and now?.trial is not none {
          before.tally.asked_today(name, tx.now) < after.tally.asked_today(name, tx.now) <= 100
        } else {
          true
        }
      })

    kept_limit =
      tx.keeps_rule("nobody is asked more than 100 riddles in a day", riddles_are_counted)
    proved require kept_limit

    history_is_fixed = after.history.riddles.all_old_rows(before.history.riddles, _ => false)
    kept_history = tx.keeps_rule("a past riddle never changes", history_is_fixed)
    proved require kept_history

    endings_are_recorded = after.players.all_changes(before.players, (_, was, now) => {
      if was?.trial is some(trial) and now?.trial is none { after.history.has(trial) } else { true }
    })

    kept_endings =
      tx.keeps_rule("a riddle that ends enters the history as it was asked", endings_are_recorded)
    proved require kept_endings

    if not tx.skips_proof {
      proved require if before.hides_open_riddles() { after.hides_open_riddles() }
      proved require every name: PlayerName {
        players.spares_solvers(before.players.row(name), after.players.row(name))
      }
    }
  }
}

// The harm to rule out: the history gives away the answer to a riddle that's still open. That no
// two riddles share a number is part of this, since one of them could end before the other.
spec fn State.hides_open_riddles(self) -> Bool {
  last = @archive.asked.size()
  (every number: Int { @history.riddles.row(number) is none or number <= last })
    and every name: PlayerName {
      if @trial_of(name) is some(trial) {
        trial.number <= last
          and @history.riddles.row(trial.number) is none
          and every other: PlayerName { other == name or @trial_of(other)?.number != trial.number }
      }
    }
}

pub proof fn a_new_game_hides_open_riddles() { claim State {}.hides_open_riddles() }

fn is_properly_asked(before: State, after: State, riddle: Riddle) -> Bool {
  riddles.is_fair(after.museum, riddle)
    and not before.archive.has(riddle)
    and after.archive.has(riddle)
}

// A connection notices a new riddle by its number, and a guess is judged by its revision.
fn begins_properly(before: State, after: State, name: PlayerName, trial: Trial) -> Bool {
  before.line.first() == name
    and not trial.is_last_guess
    and trial.number == after.archive.asked.size()
    and trial.museum_revision == after.museum.revision
}
