// A signed-in player's conversation. A write gets its reply only once it's on disk, and a read sees
// only what's on disk.
import cores
import server/listener
import ./commands
import ./protocol
import ./queries
import ./refusal { Refusal }
import ./state { change, database }
import ./words { PlayerName }

const max_line_size = 256

pub fn run(edit connection: listener.Connection, player: PlayerName) {
  connection.send("Welcome, {player}. To see what you can do, type: help\n")
  connection.idle_timeout = forever  // A player may only listen. TCP keepalive drops a dead one.
  loop {
    connection.mark_idle()
    line = connection.read_line(max_line_size) catch :too_long {
      connection.skip_line()
      connection.send("! That line is too long.\n")
      continue
    }

    reply = match protocol.parse(line) {
      :query(query) => run_query(query)
      :command(command) => change((state, now) => commands.run(edit state, player, command, now))
      :nothing => continue
      :quit => return connection.send("Farewell.\n")
    } catch Refusal(refusal) {
      "! {refusal.message}"
    }

    connection.send("{reply}\n")
  }
}

// The notebook of a large museum takes a while, so other players are served meanwhile.
fn run_query(query: protocol.Query) -> Text {
  state = database.state()
  cores.compute(() => queries.run(state, query)) else fail listener.EndReason.aborted
}
