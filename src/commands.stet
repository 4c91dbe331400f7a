// The commands that write. Each edits a draft of the State, which is discarded if it's refused.
import ./players { PlayerName }
import ./protocol
import ./state { State }

// Returns the reply.
pub fn run(edit state: State, player: PlayerName, command: protocol.Command) -> Text {
  match command {
    :add(object) => {
      state.museum.add(object, player)
      "Added {object}. She can't tell it from anything else until players vouch for facts about it."
    }
  }
}
