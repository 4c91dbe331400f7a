// These tests break each rule in `State.rules` on purpose, which the commands never do.
import ./worlds

const now = Moment.epoch()

fn riddle(answer: Int, hints: [worlds.Hint]) -> Riddle { worlds.riddle_of(answer, hints) }

// Ann has solved one riddle, and is in line for another.
fn game() -> State {
  var state = State { museum: worlds.museum_of(worlds.drawn(["yn", "yy", "nn"])) }
  for name in ["ann", "donor-0", "donor-1", "donor-2"] { state.add_player(name, "hash") }
  for column in 0..2 {
    for witness in 0..2 { state.add_player("witness-{column}-{witness}", "hash") }
  }

  state.line.join("ann", line.SessionId(0))
  expect state.ask(riddle(0, [(0, :yes), (1, :no)]))
  expect state.guess("ann", worlds.name_of(0), now) is :passed
  state.line.join("ann", line.SessionId(0))
  state
}

fn is_allowed(make_edit: fn(edit State)) -> Bool {
  before = game()
  var after = copy before, tx = saved_state.fake_tx("", now)
  make_edit(edit after)
  saved_state.run_rules(before, after, edit tx)
  tx.broken_rule is none
}

// Gives Ann a riddle without going through `ask`.
fn State.force(edit self, forced: Riddle) {
  trial = Trial { number: 2, riddle: forced, recital: "", museum_revision: 0 }
  expect @players.update("ann", player => player.begin_trial(trial))
}

test "a traveler can't be given a riddle that's unrecorded, used or unfair" {
  fresh = riddle(1, [(1, :yes)])
  expect is_allowed(state => { expect state.ask(fresh) })
  expect not is_allowed(state => state.force(fresh))
  expect not is_allowed(state => state.force(riddle(0, [(1, :no), (0, :yes)])))
  expect not is_allowed(state => {
    expect state.ask(fresh)
    state.museum = worlds.museum_of(worlds.drawn(["y?", "yy", "nn"]))
  })
}

test "she won't ask a riddle that was composed before an object was added" {
  var state = game()
  state.museum.add("saw", "ann", now)
  expect not state.ask(riddle(1, [(1, :yes)]))
  expect state.line.first() == "ann" and state.archive.asked.size() == 1
}

test "the archive and players' earnings can't be lost" {
  expect not is_allowed(state => { state.archive = Archive() })
  expect not is_allowed(state => state.players.put(each("ann", "donor-0"), Player("hash")))
  expect not is_allowed(state => state.players.remove("ann"))
}

test "there's room for 10,000 players" {
  var state = State {}
  for n in 0..10_000 { state.add_player("player-{n}", "hash") }
  expect state.add_player("ann", "hash") fails :too_many_players
}
