// The stored game. Its parts have a riddle's life, and the rules for every change.
import time
import server/rules
import server/saved_state
import server/store
import ./archive { Archive }
import ./clues
import ./hearing
import ./history { History }
import ./line { Line }
import ./museum { Museum }
import ./players { Judgment, Player, Trial }
import ./refusal { Refusal }
import ./riddles { Riddle }
import ./tally { Tally }
import ./words { ObjectName, PlayerName }

part state_rules, state_trials

const max_players = 10_000

pub type State {
  pub readonly players: store.Table<PlayerName, Player> = store.Table(max_rows: max_players),
  pub museum: Museum = Museum(),
  pub line: Line = Line(),
  pub readonly archive: Archive = Archive(),
  pub readonly tally: Tally = Tally(),
  pub readonly history: History = History(),

  // Who will be credited when each traveler's riddle ends. It's private, since it hints at the
  // answer. It may name every player, so it isn't in the Trial, which is saved again at each
  // credit.
  credit_due: store.Table<PlayerName, Set<PlayerName>> = store.Table(),
}

pub State is store.Tables

pub fn State.new() -> State { State {} }

pub const database = saved_state.Database<State>.new()

pub fn State.add_player(edit self, name: PlayerName, password_hash: Str) {
  if @players.has(name) { fail Refusal.name_taken }
  if @players.size() >= max_players { fail Refusal.too_many_players }
  @players.insert(name, Player(password_hash))
}

pub fn State.player(self, name: PlayerName) -> Player {
  @players.get(name) else panic("a player who has signed in is never removed")
}

pub spec fn State.trial_of(self, name: PlayerName) -> Trial? { @players.row(name)?.trial }

pub spec fn State.passages_of(self, name: PlayerName) -> Int { @players.row(name)?.passages else 0 }

pub spec fn State.credit_of(self, name: PlayerName) -> Int { @players.row(name)?.credit else 0 }

pub spec fn State.differs_only_in_line(self, before: State) -> Bool {
  identical(self, State { ..before, line: @line })
}

// ## Changes, and the two times that one can go by
// The times differ when the clock is set back by up to a minute. The store's time then stands still
// until the clock has caught up.

// Runs `apply` on a draft of the State, and waits until its edits are on disk. If it fails, they're
// discarded.
pub fn change<T: Copy + Owned>(apply: pure fn(edit State) -> T fails Refusal uses nothing) -> T {
  database.change(rules.no_caller(), (state, _) => apply(edit state))
}

// All that a player types goes by the clock, since a time that stands still would stretch the 30 s
// out of line and an object's first ten minutes. That includes `wait`'s check of the day's limit.
pub fn change_by_clock<T: Copy + Owned>(
  apply: pure fn(edit State, Moment) -> T fails Refusal uses nothing,
) -> T {
  clock_time = Clock.now()
  change(state => apply(edit state, clock_time))
}

// A riddle is counted by the store's time, since that's the only one that `State.rules` can check
// the count against. So if the clock steps back across midnight, `wait` looks at the earlier date's
// count, and the riddle goes on the later date's.
pub fn change_by_store_time<T: Copy + Owned>(
  apply: pure fn(edit State, Moment) -> T fails Refusal uses nothing,
) -> T {
  database.change(rules.no_caller(), (state, tx) => apply(edit state, tx.now))
}
