// What a player is told without asking.
import ./state { State }
import ./visits { Visit }
import ./words { PlayerName }

// A connection keeps the last News that it saw, and reports the difference. So a client that falls
// behind skips ahead, and nothing piles up for it.
pub data News { riddle_number: Int? = none, was_told_stumped: Bool = false, credit: Size }

// What a new connection has seen. It has yet to hear any riddle that's open, but old credit isn't
// news.
pub fn at_sign_in(state: State, name: PlayerName) -> News {
  News { credit: state.player(name).credit }
}

pub fn latest(state: State, visit: Visit) -> News {
  player = state.player(visit.player)
  News {
    riddle_number: player.trial?.number,
    was_told_stumped: state.line.was_told_stumped(visit),
    credit: player.credit,
  }
}

// Returns whole lines, or nothing.
pub fn report(state: State, visit: Visit, seen: News) -> Text {
  // A riddle that this connection hasn't heard is told whole, and it's the player's own.
  claim if state.trial_of(visit.player) is some(trial) and trial.number != seen.riddle_number {
    any at: Size { appears_at(result, "* " + trial.as_told() + "\n", at) }
  }

  player = state.player(visit.player)
  var text = ""
  if player.credit > seen.credit {
    text.add("* She has put your material in a riddle. Your credit is {player.credit}.\n")
  }

  if player.trial is some(trial) and trial.number != seen.riddle_number {
    text.add("* {trial.text()}\n")
  }

  if state.line.was_told_stumped(visit) and not seen.was_told_stumped {
    text.add("* The sphinx needs material. You keep your place. To help her, type: question\n")
  }

  text
}
