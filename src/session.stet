// A signed-in player's conversation. A write gets its reply only once it's on disk, and a read sees
// only what's on disk.
import cores
import server/listener
import ./commands
import ./line { SessionId }
import ./protocol
import ./queries
import ./refusal { Refusal }
import ./state { change, database }
import ./words { PlayerName }

const max_line_size = 256

// However the connection ends, its Session is dropped, so no riddle is spent on someone who's gone.
unique type Session { player: PlayerName, id: SessionId } cleanup leave_line(player, id)

fn leave_line(player: PlayerName, id: SessionId) {
  change((state, _) => state.line.end_session(player, id)) catch e {
    Log.line("can't take {player} out of the line: {e}")
  }
}

pub fn run(edit connection: listener.Connection, player: PlayerName) {
  session = Session { player, id: SessionId(Random.bytes(8).le64(0) else panic("it has 8 bytes")) }
  connection.send("Welcome, {player}. To see what you can do, type: help\n")
  connection.idle_timeout = forever  // A player may only listen. TCP keepalive drops a dead one.
  loop {
    connection.mark_idle()
    typed = connection.read_line(max_line_size) catch :too_long {
      connection.skip_line()
      connection.send("! That line is too long.\n")
      continue
    }

    reply = match protocol.parse(typed) {
      :query(query) => run_query(query)
      :command(command) =>
        change((state, now) => commands.run(edit state, player, session.id, command, now))
      :nothing => continue
      :quit => return connection.send("Farewell.\n")
    } catch Refusal(refusal) {
      "! {refusal.message}"
    }

    connection.send("{reply}\n")
  }
}

// The notebook of a large museum takes a while, so other players are served meanwhile.
fn run_query(query: protocol.Query) -> Text {
  state = database.state()
  cores.compute(() => queries.run(state, query)) else fail listener.EndReason.aborted
}
