// The stored game, and the rules that every change to it has to follow.
import server/rules
import server/saved_state
import server/store
import ./archive { Archive }
import ./clues
import ./hearing
import ./line { Line }
import ./museum { Museum }
import ./players { Judgment, Player, Trial }
import ./refusal { Refusal }
import ./riddles { Riddle }
import ./words { ObjectName, PlayerName }

const max_players = 10_000

pub type State {
  pub readonly players: store.Table<PlayerName, Player> = store.Table(max_rows: max_players),
  pub museum: Museum = Museum(),
  pub line: Line = Line(),
  pub readonly archive: Archive = Archive(),
}

pub State is store.Tables

pub const database = saved_state.Database<State>.new()

pub State is saved_state.Stored {
  // This runs after every change, and nothing is saved if a rule is broken.
  fn rules(before: State, after: State, edit tx: saved_state.Tx) {
    archive_is_fixed = after.archive.asked.all_old_rows(before.archive.asked, _ => false)
    kept_archive = tx.keeps_rule("she never forgets a riddle", archive_is_fixed)
    proved require kept_archive

    riddles_are_sound = after.players.all_new_values(
      before.players,
      player => player.trial?.riddle,
      riddle => if riddle is some(asked) { is_properly_asked(before, after, asked) } else { true },
    )
    kept_riddles = tx.keeps_rule("a traveler's riddle is fair, new and recorded", riddles_are_sound)
    proved require kept_riddles

    // Two travelers who were given one riddle in the same change would both pass the rule above.
    trials_begin_properly = after.players.all_changes(before.players, (name, was, now) => {
      if was?.trial is none and now?.trial is some(trial) {
        begins_properly(before, after, name, trial)
      } else {
        true
      }
    })

    kept_turns =
      tx.keeps_rule("a riddle goes to the first in line, with two guesses", trials_begin_properly)
    proved require kept_turns

    recitals_are_true = after.players.all_new_values(
      before.players,
      player => player.trial,
      trial => if trial is some(it) {
        hearing.clues_in(it.recital) == it.riddle.clues
      } else {
        true
      },
    )
    tx.guard_rule("a riddle's text says exactly its clues", recitals_are_true)

    earnings_are_kept =
      after.players.all_changes(before.players, (_, was, now) => players.keeps_earnings(was, now))
    kept_earnings = tx.keeps_rule("nobody loses a passage or a credit", earnings_are_kept)
    proved require kept_earnings

    passages_are_earned = after.players.all_changes(
      before.players,
      (_, was, now) => players.earns_passage_by_riddle(was, now),
    )
    kept_passages =
      tx.keeps_rule("a passage is earned only by solving a riddle", passages_are_earned)
    proved require kept_passages

    riddles_stay_open = after.players.all_changes(
      before.players,
      (_, was, now) => players.keeps_open_riddle(was, now, tx.now),
    )
    kept_open =
      tx.keeps_rule("an open riddle stays as it was asked until it ends", riddles_stay_open)
    proved require kept_open

    revision_is_right = museum.has_right_revision(before.museum, after.museum)
    kept_revision =
      tx.keeps_rule("the museum's revision rises with its material", revision_is_right)
    proved require kept_revision

    described_are_shown = museum.shows_all_described(before.museum, after.museum)
    kept_shown =
      tx.keeps_rule("everything with a confirmed fact is in the museum", described_are_shown)
    proved require kept_shown
  }
}

fn is_properly_asked(before: State, after: State, riddle: Riddle) -> Bool {
  riddles.is_fair(after.museum, riddle)
    and not before.archive.has(riddle)
    and after.archive.has(riddle)
}

// A connection notices a new riddle by its number, and a guess is judged by its revision.
fn begins_properly(before: State, after: State, name: PlayerName, trial: Trial) -> Bool {
  before.line.first() == name
    and not trial.is_last_guess
    and trial.number == after.archive.asked.size()
    and trial.museum_revision == after.museum.revision
}

// Runs `apply` on a draft of the State and the time, and waits until its edits are on disk. If it
// fails, they're discarded.
pub fn change<T: Copy + Owned>(
  apply: pure fn(edit State, Moment) -> T fails Refusal uses nothing,
) -> T {
  database.change(rules.no_caller(), (state, tx) => apply(edit state, tx.now))
}

pub fn State.add_player(edit self, name: PlayerName, password_hash: Str) {
  if @players.has(name) { fail Refusal.name_taken }
  if @players.size() >= max_players { fail Refusal.too_many_players }
  @players.insert(name, Player(password_hash))
}

pub fn State.player(self, name: PlayerName) -> Player {
  @players.get(name) else panic("a player who has signed in is never removed")
}

pub spec fn State.trial_of(self, name: PlayerName) -> Trial? { @players.row(name)?.trial }

pub spec fn State.passages_of(self, name: PlayerName) -> Int { @players.row(name)?.passages else 0 }

// Asks the first traveler in line this riddle, and credits its contributors. Returns false, and
// changes nothing, if nobody is waiting, or if the riddle has been asked or isn't fair in the
// museum as it is now.
pub fn State.ask(edit self, riddle: Riddle) -> Bool {
  spec first = old @line.first()
  claim result
    == (first is not none
      and riddles.meets_the_rules(old @museum, riddle)
      and not (old @archive).has(riddle))
  claim if result {
    @archive.has(riddle)
      and first is some(name)
      and @trial_of(name) is some(trial)
      and trial.riddle == riddle
      and begins_properly(old self, self, name, trial)
  }

  // Its text is made from the clues that were checked.
  claim if result and first is some(name) and @trial_of(name) is some(trial) {
    trial.recital
      == clues.riddle_text(riddle.clues.map(clue => @museum.worded(riddle.answer, clue)))
  }

  claim identical(@museum, old @museum) and @archive.keeps_all_of(old @archive)

  // It's the only riddle that's handed out.
  claim every other: PlayerName {
    @trial_of(other) == (old self).trial_of(other)
      or (result and first == other and @trial_of(other)?.riddle == riddle)
  }

  // Nobody earns or loses anything, or has their open riddle replaced.
  claim every other: PlayerName {
    if old @players.row(other) is some(was) {
      @players.row(other) is some(now)
        and now.passages == was.passages
        and now.credit == was.credit
        and (was.trial is none or now.trial == was.trial)
    } else {
      @players.row(other) is none
    }
  }

  name = @line.first() else return false
  if not @archive.record(@museum, riddle) { return false }

  recital = clues.recite(riddle.clues.map(clue => @museum.word(riddle.answer, clue)))
  var player = @player(name)
  player.begin_trial(Trial {
    number: @archive.asked.size(),
    riddle,
    recital,
    museum_revision: @museum.revision,
  })

  @players.put(name, player)
  @line.leave(name) catch _ { panic("the first traveler is in line") }
  for contributor in riddles.contributors(@museum, riddle) {
    if not @players.update(contributor, it => it.add_credit()) {
      panic("a contributor is a player")
    }
  }

  true
}

// A guess is judged by the museum as it stood when the riddle was asked. A typo or a newer object
// is refused, and doesn't use up a guess.
pub fn State.guess(edit self, name: PlayerName, object: ObjectName, now: Moment) -> Judgment {
  spec is_right = (old self).trial_of(name)?.riddle.answer == object
  claim is_right == (succeeds and result is :passed)
  claim if old @players.row(name) is some(before) {
    @players.row(name) is some(after)
      and after.passages == before.passages + if is_right { 1 } else { 0 }
  }

  claim if is_right { @trial_of(name) is none }

  // A wrong guess counts only if the object has been in the museum since the riddle was asked.
  claim if (old self).trial_of(name) is some(trial) and not is_right {
    succeeds
      == (@museum.objects.row(object)?.first_revision is some(first)
        and first <= trial.museum_revision)
  }

  // One that counts is used up.
  claim if succeeds and (old self).trial_of(name) is some(trial) and not is_right {
    @trial_of(name)
      == if trial.is_last_guess { none } else { some(Trial { ..trial, is_last_guess: true }) }
  }

  claim if fails { identical(self, old self) }

  var player = @player(name)
  trial = player.open_trial()
  if object != trial.riddle.answer and not @museum.has_kept(object, trial.museum_revision) {
    fail Refusal.not_a_choice
  }

  judgment = player.guess(object, now)
  @players.put(name, player)
  judgment
}

pub fn State.give_up(edit self, name: PlayerName, now: Moment) {
  var player = @player(name)
  player.give_up(now)
  @players.put(name, player)
}
