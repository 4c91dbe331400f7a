// The stored game, and the rules that every change to it has to follow.
import time
import server/rules
import server/saved_state
import server/store
import ./archive { Archive }
import ./clues
import ./hearing
import ./history { History }
import ./line { Line }
import ./museum { Museum }
import ./players { Judgment, Player, Trial }
import ./refusal { Refusal }
import ./riddles { Riddle }
import ./tally { Tally }
import ./words { ObjectName, PlayerName }

const max_players = 10_000

pub type State {
  pub readonly players: store.Table<PlayerName, Player> = store.Table(max_rows: max_players),
  pub museum: Museum = Museum(),
  pub line: Line = Line(),
  pub readonly archive: Archive = Archive(),
  pub readonly tally: Tally = Tally(),
  pub readonly history: History = History(),

  // Who will be credited when each traveler's riddle ends. It's private, since it hints at the
  // answer. It may name every player, so it isn't in the Trial, which is saved again at each
  // credit.
  credit_due: store.Table<PlayerName, Set<PlayerName>> = store.Table(),
}

pub State is store.Tables

pub fn State.new() -> State { State {} }

pub const database = saved_state.Database<State>.new()

pub State is saved_state.Stored {
  // This runs after every change, and nothing is saved if a rule is broken.
  fn rules(before: State, after: State, edit tx: saved_state.Tx) {
    archive_is_fixed = after.archive.asked.all_old_rows(before.archive.asked, _ => false)
    kept_archive = tx.keeps_rule("she never forgets a riddle", archive_is_fixed)
    proved require kept_archive

    riddles_are_sound = after.players.all_new_values(
      before.players,
      player => player.trial?.riddle,
      riddle => if riddle is some(asked) { is_properly_asked(before, after, asked) } else { true },
    )
    kept_riddles = tx.keeps_rule("a traveler's riddle is fair, new and recorded", riddles_are_sound)
    proved require kept_riddles

    // Two travelers who were given one riddle in the same change would both pass the rule above.
    trials_begin_properly = after.players.all_changes(before.players, (name, was, now) => {
      if was?.trial is none and now?.trial is some(trial) {
        begins_properly(before, after, name, trial)
      } else {
        true
      }
    })

    kept_turns =
      tx.keeps_rule("a riddle goes to the first in line, with two guesses", trials_begin_properly)
    proved require kept_turns

    recitals_are_true = after.players.all_new_values(
      before.players,
      player => player.trial,
      trial => if trial is some(it) {
        hearing.clues_in(it.recital) == it.riddle.clues
      } else {
        true
      },
    )
    tx.guard_rule("a riddle's text says exactly its clues", recitals_are_true)

    earnings_are_kept =
      after.players.all_changes(before.players, (_, was, now) => players.keeps_earnings(was, now))
    kept_earnings = tx.keeps_rule("nobody loses a passage or a credit", earnings_are_kept)
    proved require kept_earnings

    passages_are_earned = after.players.all_changes(
      before.players,
      (_, was, now) => players.earns_passage_by_riddle(was, now),
    )
    kept_passages =
      tx.keeps_rule("a passage is earned only by solving a riddle", passages_are_earned)
    proved require kept_passages

    riddles_stay_open = after.players.all_changes(
      before.players,
      (_, was, now) => players.keeps_open_riddle(was, now),
    )
    kept_open =
      tx.keeps_rule("an open riddle stays as it was asked until it ends", riddles_stay_open)
    proved require kept_open

    revision_is_right = museum.has_right_revision(before.museum, after.museum)
    kept_revision =
      tx.keeps_rule("the museum's revision rises with its material", revision_is_right)
    proved require kept_revision

    described_are_shown = museum.shows_all_described(before.museum, after.museum)
    kept_shown =
      tx.keeps_rule("everything with a confirmed fact is in the museum", described_are_shown)
    proved require kept_shown

    riddles_are_counted = tally.never_falls(before.tally, after.tally)
      and after.players.all_changes(before.players, (name, was, now) => {
        if was?.trial is none and now?.trial is not none {
          before.tally.asked_today(name, tx.now) < after.tally.asked_today(name, tx.now) <= 100
        } else {
          true
        }
      })

    kept_limit =
      tx.keeps_rule("nobody is asked more than 100 riddles in a day", riddles_are_counted)
    proved require kept_limit

    history_is_fixed = after.history.riddles.all_old_rows(before.history.riddles, _ => false)
    kept_history = tx.keeps_rule("a past riddle never changes", history_is_fixed)
    proved require kept_history

    endings_are_recorded = after.players.all_changes(before.players, (_, was, now) => {
      if was?.trial is some(trial) and now?.trial is none { after.history.has(trial) } else { true }
    })

    kept_endings =
      tx.keeps_rule("a riddle that ends enters the history as it was asked", endings_are_recorded)
    proved require kept_endings

    if not tx.skips_proof {
      proved require if before.hides_open_riddles() { after.hides_open_riddles() }
      proved require every name: PlayerName {
        players.spares_solvers(before.players.row(name), after.players.row(name))
      }
    }
  }
}

// The harm to rule out: the history gives away the answer to a riddle that's still open. That no
// two riddles share a number is part of this, since one of them could end before the other.
spec fn State.hides_open_riddles(self) -> Bool {
  last = @archive.asked.size()
  (every number: Int { @history.riddles.row(number) is none or number <= last })
    and every name: PlayerName {
      if @trial_of(name) is some(trial) {
        trial.number <= last
          and @history.riddles.row(trial.number) is none
          and every other: PlayerName { other == name or @trial_of(other)?.number != trial.number }
      }
    }
}

pub proof fn a_new_game_hides_open_riddles() { claim State {}.hides_open_riddles() }

fn is_properly_asked(before: State, after: State, riddle: Riddle) -> Bool {
  riddles.is_fair(after.museum, riddle)
    and not before.archive.has(riddle)
    and after.archive.has(riddle)
}

// A connection notices a new riddle by its number, and a guess is judged by its revision.
fn begins_properly(before: State, after: State, name: PlayerName, trial: Trial) -> Bool {
  before.line.first() == name
    and not trial.is_last_guess
    and trial.number == after.archive.asked.size()
    and trial.museum_revision == after.museum.revision
}

// Runs `apply` on a draft of the State and the time, and waits until its edits are on disk. If it
// fails, they're discarded.
pub fn change<T: Copy + Owned>(
  apply: pure fn(edit State, Moment) -> T fails Refusal uses nothing,
) -> T {
  database.change(rules.no_caller(), (state, tx) => apply(edit state, tx.now))
}

pub fn State.add_player(edit self, name: PlayerName, password_hash: Str) {
  if @players.has(name) { fail Refusal.name_taken }
  if @players.size() >= max_players { fail Refusal.too_many_players }
  @players.insert(name, Player(password_hash))
}

pub fn State.player(self, name: PlayerName) -> Player {
  @players.get(name) else panic("a player who has signed in is never removed")
}

pub spec fn State.trial_of(self, name: PlayerName) -> Trial? { @players.row(name)?.trial }

pub spec fn State.passages_of(self, name: PlayerName) -> Int { @players.row(name)?.passages else 0 }

pub spec fn State.credit_of(self, name: PlayerName) -> Int { @players.row(name)?.credit else 0 }

// Whether this player will be credited when the traveler's riddle ends.
pub spec fn State.is_owed(self, name: PlayerName, traveler: PlayerName) -> Bool {
  @credit_due.row(traveler) is some(contributors) and contributors.has(name)
}

// If the traveler's riddle has ended since `before`, each player who was owed for it has one more
// credit, and is owed no longer. Nothing else has changed about credit, or about the other players.
pub spec fn State.settles_credit(self, before: State, traveler: PlayerName) -> Bool {
  has_ended = before.trial_of(traveler) is not none and @trial_of(traveler) is none
  @credit_due.differs_only_at(before.credit_due, traveler) and every name: PlayerName {
    was_owed = before.is_owed(name, traveler)
    earned = Int(was_owed and has_ended)
    @is_owed(name, traveler) == (was_owed and not has_ended)
      and @credit_of(name) == before.credit_of(name) + earned
      and (name == traveler
        or players.is_credited(before.players.row(name), @players.row(name), earned))
  }
}

// Asks the first traveler in line this riddle, and notes its contributors. Returns false, and
// changes nothing, if nobody is waiting, or if the riddle has been asked or isn't fair in the
// museum as it is now. A traveler who has had the day's riddles loses their place instead.
pub fn State.ask(edit self, riddle: Riddle, now: Moment) -> Bool {
  spec first = old @line.first()
  claim result
    == (first is some(name)
      and (old @tally).asked_today(name, now) < 100
      and riddles.meets_the_rules(old @museum, riddle)
      and not (old @archive).has(riddle))
  claim if result {
    @archive.has(riddle)
      and first is some(name)
      and @trial_of(name) is some(trial)
      and trial.riddle == riddle
      and begins_properly(old self, self, name, trial)
  }

  // Its text is made from the clues that were checked.
  claim if result and first is some(name) and @trial_of(name) is some(trial) {
    trial.recital
      == clues.riddle_text(riddle.clues.map(clue => @museum.worded(riddle.answer, clue)))
  }

  claim identical(@museum, old @museum) and @archive.keeps_all_of(old @archive)

  // It's the only riddle that's handed out.
  claim every other: PlayerName {
    @trial_of(other) == (old self).trial_of(other)
      or (result and first == other and @trial_of(other)?.riddle == riddle)
  }

  // Nobody earns or loses anything, or has their open riddle replaced.
  claim every other: PlayerName {
    if old @players.row(other) is some(was) {
      @players.row(other) is some(after)
        and after.passages == was.passages
        and after.credit == was.credit
        and (was.trial is none or after.trial == was.trial)
    } else {
      @players.row(other) is none
    }
  }

  // Its contributors are decided now, and those of other riddles stay as they were.
  claim every other: PlayerName, traveler: PlayerName {
    @is_owed(other, traveler)
      == if result and first == traveler {
        riddles.contributors(@museum, riddle).has(other)
      } else {
        (old self).is_owed(other, traveler)
      }
  }

  // It counts once, for its own traveler, on the day when it's asked.
  claim every other: PlayerName, then: Moment {
    spec is_counted = result and first == other and time.date(then) == time.date(now)
    @tally.asked_today(other, then) == (old @tally).asked_today(other, then) + Int(is_counted)
  }

  name = @line.first() else return false

  // `wait` refuses such a traveler, but the clock may have been set back to a day that they used
  // up.
  if @tally.is_at_limit(name, now) {
    @line.leave(name) catch _ { panic("the first traveler is in line") }
    return false
  }

  if not @archive.record(@museum, riddle) { return false }

  recital = clues.recite(riddle.clues.map(clue => @museum.word(riddle.answer, clue)))
  prove recital == clues.riddle_text(riddle.clues.map(clue => @museum.worded(riddle.answer, clue)))
  var player = @player(name)
  player.begin_trial(Trial {
    number: @archive.asked.size(),
    riddle,
    recital,
    museum_revision: @museum.revision,
  })

  @players.put(name, player)
  @credit_due.put(name, riddles.contributors(@museum, riddle))
  @tally.count_riddle(name, now)
  @line.leave(name) catch _ { panic("the first traveler is in line") }
  true
}

// A guess is judged by the museum as it stood when the riddle was asked. A typo or a newer object
// is refused, and doesn't use up a guess.
pub fn State.guess(edit self, name: PlayerName, object: ObjectName, now: Moment) -> Judgment {
  spec is_right = (old self).trial_of(name)?.riddle.answer == object
  claim is_right == (succeeds and result is :passed)
  claim if old @players.row(name) is some(before) {
    @players.row(name) is some(after)
      and after.passages == before.passages + if is_right { 1 } else { 0 }
  }

  claim if is_right { @trial_of(name) is none }

  // A wrong guess counts only if the object has been in the museum since the riddle was asked.
  claim if (old self).trial_of(name) is some(trial) and not is_right {
    succeeds
      == (@museum.objects.row(object)?.first_revision is some(first)
        and first <= trial.museum_revision)
  }

  // One that counts is used up.
  claim if succeeds and (old self).trial_of(name) is some(trial) and not is_right {
    @trial_of(name)
      == if trial.is_last_guess { none } else { some(Trial { ..trial, is_last_guess: true }) }
  }

  claim @settles_credit(old self, name) and identical(@museum, old @museum)
  claim if fails { identical(self, old self) }

  var player = @player(name)
  trial = player.open_trial()
  if object != trial.riddle.answer and not @museum.has_kept(object, trial.museum_revision) {
    fail Refusal.not_a_choice
  }

  judgment = player.guess(object, now)
  @players.put(name, player)
  if player.trial is none {
    @give_credit(name)
    @history.record(trial)
  }

  judgment
}

pub fn State.give_up(edit self, name: PlayerName, now: Moment) {
  claim if (old self).trial_of(name) is not none { @settles_credit(old self, name) }
  claim identical(@museum, old @museum)

  var player = @player(name)
  trial = player.open_trial()
  player.give_up(now)
  @players.put(name, player)
  @give_credit(name)
  @history.record(trial)
}

// Credits the contributors to the traveler's riddle, which has just ended.
fn State.give_credit(edit self, traveler: PlayerName) {
  claim every name: PlayerName {
    players.is_credited(
      old @players.row(name),
      @players.row(name),
      Int((old self).is_owed(name, traveler)),
    )
  }

  claim @credit_due.differs_only_at(old @credit_due, traveler) and @credit_due.row(traveler) is none
  claim identical(self, State { ..old self, players: @players, credit_due: @credit_due })

  // A riddle from before `credit_due` was kept has no row, and gave its credit when it was asked.
  contributors = @credit_due.get(traveler) else return
  @credit_due.remove(traveler)
  for contributor in contributors {
    invariant every name: PlayerName {
      spec is_done = contributors.has(name) and not _rest.has(name)
      players.is_credited(old @players.row(name), @players.row(name), Int(is_done))
    }

    if not @players.update(contributor, it => it.add_credit()) {
      panic("a contributor is a player")
    }
  }
}
