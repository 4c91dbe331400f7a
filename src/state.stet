// The stored game, and the rules that every change to it has to follow.
import server/rules
import server/saved_state
import server/store
import ./line { Line }
import ./museum { Museum }
import ./players { Player }
import ./refusal { Refusal }
import ./words { PlayerName }

const max_players = 10_000

pub type State {
  pub readonly players: store.Table<PlayerName, Player> = store.Table(max_rows: max_players),
  pub museum: Museum = Museum(),
  pub line: Line = Line(),
}

pub State is store.Tables

pub const database = saved_state.Database<State>.new()

pub State is saved_state.Stored {
  fn rules(_before: State, _after: State, edit _tx: saved_state.Tx) {}
}

// Runs `apply` on a draft of the State and the time, and waits until its edits are on disk. If it
// fails, they're discarded.
pub fn change<T: Copy + Owned>(
  apply: pure fn(edit State, Moment) -> T fails Refusal uses nothing,
) -> T {
  database.change(rules.no_caller(), (state, tx) => apply(edit state, tx.now))
}

pub fn State.add_player(edit self, name: PlayerName, password_hash: Str) {
  if @players.has(name) { fail Refusal.name_taken }
  if @players.size() >= max_players { fail Refusal.too_many_players }
  @players.insert(name, Player(password_hash))
}
