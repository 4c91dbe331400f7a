// A player's record, and the riddle that they face.
import server/store
import ./refusal { Refusal }
import ./riddles { Riddle }
import ./words { ObjectName }

// Without a pause, a player could waste a day's riddles in a moment by giving up on each.
const time_turned_away = 30s

// A riddle that has been asked of one traveler. It's theirs until it ends, even if they disconnect.
pub data Trial {
  number: Int,
  riddle: Riddle,
  recital: Text,
  museum_revision: Int,
  is_last_guess: Bool = false,
}

pub type Judgment = passed | try_again | turned_away

pub fn Trial.text(self) -> Text {
  claim result == @as_told()

  "Riddle {@number}: {@recital}"
}

pub spec fn Trial.as_told(self) -> [u8] { "Riddle " + signed_decimal(@number) + ": " + @recital }

pub type Player {
  password_hash: Text,
  pub readonly trial: Trial? = none,
  pub readonly passages: Size = 0,
  pub readonly credit: Size = 0,  // the number of finished riddles that they contributed to
  pub readonly turned_away_at: Moment? = none,  // if that's how their last riddle ended
} where trial is none or turned_away_at is none
  claim every method except [guess] { @passages == old @passages }

pub Player is store.Row {
  version = 2

  // It wasn't saved whether a passage came before or after being turned away, so anyone who has one
  // counts as a solver.
  fn upgrade(take old: PlayerV1) -> Player {
    may_be_solver = old.trial is not none or old.passages > 0
    Player {
      password_hash: old.password_hash,
      trial: old.trial,
      passages: old.passages,
      credit: old.credit,
      turned_away_at: if may_be_solver { none } else { old.turned_away_at },
    }
  }
}

// A Player as earlier builds saved it, where `turned_away_at` outlasted later riddles.
type PlayerV1 {
  password_hash: Text,
  trial: Trial? = none,
  passages: Size = 0,
  credit: Size = 0,
  turned_away_at: Moment? = none,
}

pub PlayerV1 is store.Row

pub fn Player.new(password_hash: Str) -> Player { Player { password_hash } }

// Only for checking a password. A claim in main.stet keeps it from any other use.
pub fn Player.secret_hash(self) -> Text { @password_hash }

pub fn Player.open_trial(self) -> Trial { @trial else fail Refusal.no_riddle }

pub fn Player.check_may_wait(self, clock_time: Moment) {
  // The delay holds just while the clock is less than 30 s from when it began, either way.
  spec is_kept_out =
    @turned_away_at is some(since) and clock_time - since < 30s and since - clock_time < 30s
  claim succeeds == (@trial is none and not is_kept_out)
  claim if not is_kept_out { never fails Refusal.turned_away }

  if @trial is not none { fail Refusal.riddle_unanswered }
  if @turned_away_at is some(then) and (clock_time - then).abs() < time_turned_away {
    fail Refusal.turned_away
  }
}

pub fn Player.begin_trial(edit self, trial: Trial) {
  require @trial is none

  @turned_away_at = none
  @trial = trial
}

pub fn Player.guess(edit self, object: ObjectName, clock_time: Moment) -> Judgment {
  claim succeeds == (old @trial is not none)

  // The answer earns one passage, and nothing else earns any.
  spec is_right = old @trial is some(asked) and asked.riddle.answer == object
  claim @passages == old @passages + if is_right { 1 } else { 0 }
  claim if succeeds { (result is :passed) == is_right }

  // A riddle can't be solved twice, and it ends at the second wrong guess.
  spec has_another_guess = not is_right and old @trial is some(held) and not held.is_last_guess
  claim if has_another_guess {
    old @trial is some(was) and @trial == some(Trial { ..was, is_last_guess: true })
  } else {
    @trial is none
  }

  edit trial = @trial else fail Refusal.no_riddle
  if object == trial.riddle.answer {
    @trial = none
    @passages += 1
    return :passed
  }

  if trial.is_last_guess {
    @give_up(clock_time)
    return :turned_away
  }

  trial.is_last_guess = true
  :try_again
}

pub fn Player.give_up(edit self, clock_time: Moment) {
  @trial = none
  @turned_away_at = clock_time
}

pub fn Player.add_credit(edit self) { @credit += 1 }

// The player has this much more credit than before, and nothing else about them has changed.
pub spec fn is_credited(before: Player?, after: Player?, amount: Int) -> Bool {
  was = before else return after is none and amount == 0
  after is some(became)
    and became.credit == was.credit + amount
    and became == Player { ..was, credit: became.credit }
}

// ## Rules for every saved change
// Each is given a player before and after it, or none if there was or is no such player.

pub fn keeps_earnings(before: Player?, after: Player?) -> Bool {
  was = before else return true
  after is some(became) and became.passages >= was.passages and became.credit >= was.credit
}

// Passages rise by one at most, as a riddle ends, and never for someone who's being turned away.
pub fn earns_passage_by_riddle(before: Player?, after: Player?) -> Bool {
  became = after else return true
  was = before else return became.passages == 0
  became.passages <= was.passages
    or (became.passages - 1 == was.passages
      and was.trial is not none
      and became.trial is none
      and became.turned_away_at == was.turned_away_at)
}

// An open riddle can only lose a guess, or end with a passage or with being turned away.
pub fn keeps_open_riddle(before: Player?, after: Player?) -> Bool {
  was = before else return true
  open = was.trial else return true
  became = after else return false
  if became.trial is some(kept) {
    kept == open or kept == Trial { ..open, is_last_guess: true }
  } else {
    became.passages > was.passages or became.turned_away_at is not none
  }
}

// The harm to rule out: a solver is kept out of line. A passage ends any delay, and one only begins
// as a riddle ends without a passage.
pub spec fn spares_solvers(before: Player?, after: Player?) -> Bool {
  became = after else return true
  since = became.turned_away_at else return true
  was = before else return false
  became.passages == was.passages
    and (was.turned_away_at == since or (was.trial is not none and became.trial is none))
}
