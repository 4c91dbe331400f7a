// What a player is told without asking.
import ./state { State }
import ./words { PlayerName }

// A connection keeps the last News that it saw, and reports the difference. So a client that falls
// behind skips ahead, and nothing piles up for it.
pub data News { riddle_number: Int? = none, is_stalled: Bool = false }

pub fn latest(state: State, name: PlayerName) -> News {
  News { riddle_number: state.player(name).trial?.number, is_stalled: state.line.is_stalled(name) }
}

// Returns whole lines, or nothing.
pub fn report(state: State, name: PlayerName, seen: News) -> Text {
  var text = ""
  if state.player(name).trial is some(trial) and trial.number != seen.riddle_number {
    text.add("* {trial.text()}\n")
  }

  if state.line.is_stalled(name) and not seen.is_stalled {
    text.add("* The sphinx needs material. You keep your place. To help her, type: notebook\n")
  }

  text
}
