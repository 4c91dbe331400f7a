// The commands that write. Each edits a draft of the State, which is discarded if it's refused.
import ./line { SessionId }
import ./museum { Museum }
import ./protocol { Readings, Statement }
import ./refusal { Refusal }
import ./state { State }
import ./wording
import ./words { PlayerName }

// Returns the reply.
pub fn run(
  edit state: State,
  player: PlayerName,
  session: SessionId,
  command: protocol.Command,
  now: Moment,
) -> Text {
  match command {
    :add(object) => {
      state.museum.add(object, player, now)
      "Added {object}. She can't tell it from anything else until players vouch for facts about it."
    }
    :remove(object) => {
      state.museum.remove(object, player, now)
      "Removed {object}."
    }
    :vouch(readings) => {
      statement = intended(state.museum, readings)
      fact = state.museum.vouch(statement.object, statement.said, player)
      "Noted. {wording.fact(statement.object, statement.said.clue.about, fact)}"
    }
    :retract(readings) => {
      statement = intended(state.museum, readings)
      fact = state.museum.retract(statement.object, statement.said.clue, player)
      if fact.voices.is_empty() { return "Retracted." }
      "Retracted. {wording.fact(statement.object, statement.said.clue.about, fact)}"
    }
    :wait => {
      state.player(player).check_may_wait()
      state.line.join(player, session)
      "You are number {state.line.size()} in line."
    }
    :leave => {
      state.line.leave(player)
      "You step out of the line."
    }
  }
}

// The reading with the longest name that's in the museum.
fn intended(museum: Museum, readings: Readings) -> Statement {
  readings.last_where(reading => museum.objects.has(reading.object))
    else fail Refusal.no_such_object
}
