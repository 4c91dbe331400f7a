// A signed-in player's conversation. A write gets its reply only once it's on disk, and a read sees
// only what's on disk.
import cores
import server/listener
import ./commands
import ./interview { Interview }
import ./line { SessionId }
import ./news { News }
import ./protocol
import ./queries
import ./refusal { Refusal }
import ./state { change, database }
import ./words { PlayerName }

const max_line_size = 256

// However the connection ends, its Session is dropped, so no riddle is spent on someone who's gone.
unique type Session { player: PlayerName, id: SessionId } cleanup leave_line(player, id)

fn leave_line(player: PlayerName, id: SessionId) {
  change((state, _) => state.line.end_session(player, id)) catch e {
    Log.line("can't take {player} out of the line: {e}")
  }
}

pub fn run(edit connection: listener.Connection, player: PlayerName) {
  session = Session { player, id: SessionId(Random.bytes(8).le64(0) else panic("it has 8 bytes")) }
  connection.send("Welcome, {player}. To see what you can do, type: help\n")
  connection.idle_timeout = forever  // A player may only listen. TCP keepalive drops a dead one.
  var seen = news.at_sign_in(database.state(), player)
  var interview = Interview(player)
  loop {
    typed = next_line(edit connection, player, edit seen) catch listener.EndReason(:too_long) {
      connection.skip_line()
      connection.send("! That line is too long.\n")
      continue
    }

    reply = match protocol.parse(typed) {
      :query(query) => run_query(player, query)
      :command(command) =>
        change((state, now) => commands.run(edit state, player, session.id, command, now))
      :question(named) => interview.begin(named)
      :yes_or_no(holds) => interview.answer(session.id, holds)
      :skip => interview.skip()
      :nothing => continue
      :quit => return connection.send("Farewell.\n")
    } catch Refusal(refusal) {
      "! {refusal.message}"
    }

    connection.send("{reply}\n")
  }
}

// Sends the player their news until they send a line.
fn next_line(
  edit connection: listener.Connection,
  player: PlayerName,
  edit seen: News,
) -> List<u8> {
  loop {
    send_news(edit connection, player, edit seen)
    connection.mark_idle()
    watch = database.watch(state => news.latest(state, player) != seen)
    return connection.read_line_or(max_line_size, watch.key, () => watch.is_due()) else continue
  }
}

fn send_news(edit connection: listener.Connection, player: PlayerName, edit seen: News) {
  state = database.state()
  text = news.report(state, player, seen)
  seen = news.latest(state, player)
  connection.send(text)
}

// The notebook of a large museum takes a while, so other players are served meanwhile.
fn run_query(player: PlayerName, query: protocol.Query) -> Text {
  state = database.state()
  cores.compute(() => queries.run(state, player, query)) else fail listener.EndReason.aborted
}
