// A signed-in player's conversation. A write gets its reply only once it's on disk, and a read sees
// only what's on disk.
import cores
import tasks
import server/listener
import ./commands
import ./interview { Interview }
import ./news { News }
import ./protocol
import ./queries
import ./refusal { Refusal }
import ./state { change, database }
import ./visits { SessionId, VisitId, Visits }
import ./words { PlayerName }

const max_line_size = 256

// However the connection ends, its Session is dropped, so no riddle is spent on someone who's gone.
unique type Session { player: PlayerName, id: SessionId, visit: VisitId }
  cleanup sign_out(player, id, visit)

// A player's place in line goes with their last connection.
fn sign_out(player: PlayerName, id: SessionId, visit: VisitId) {
  if Visits.depart(player, id) == visit { return }
  change((state, _) => state.line.end_visit(player, visit)) catch e {
    Log.line("can't take {player} out of the line yet: {e}")
    while database.state().line.has(player, visit)
        and not listener.is_stopping()
        and tasks.sleep(1s) is :woke {
      change((state, _) => state.line.end_visit(player, visit)) catch _ {}
    }
  }
}

pub fn run(edit connection: listener.Connection, player: PlayerName) {
  id = SessionId(Random.bytes(8).le64(0) else panic("it has 8 bytes"))
  session = Session { player, id, visit: Visits.arrive(player, id) }
  connection.send("Welcome, {player}. To see what you can do, type: help\n")
  connection.idle_timeout = forever  // A player may only listen. TCP keepalive drops a dead one.
  var seen = news.at_sign_in(database.state(), player)
  var interview = Interview(player)
  loop {
    typed = next_line(edit connection, session, edit seen) catch listener.EndReason(:too_long) {
      connection.skip_line()
      connection.send("! That line is too long.\n")
      continue
    }

    reply = match protocol.parse(typed) {
      :query(query) => run_query(player, query)
      :command(command) => run_command(session, command)
      :question(named) => interview.begin(named)
      :yes_or_no(holds) => interview.answer(session.visit, holds)
      :skip => interview.skip()
      :nothing => continue
      :quit => return connection.send("Farewell.\n")
    } catch Refusal(refusal) {
      "! {refusal.message}"
    }

    connection.send("{reply}\n")
  }
}

// Sends the player their news until they send a line.
fn next_line(edit connection: listener.Connection, session: Session, edit seen: News) -> List<u8> {
  loop {
    send_news(edit connection, session, edit seen)
    connection.mark_idle()
    watch = database.watch(state => news.latest(state, session.player, session.visit) != seen)
    return connection.read_line_or(max_line_size, watch.key, () => watch.is_due()) else continue
  }
}

fn send_news(edit connection: listener.Connection, session: Session, edit seen: News) {
  state = database.state()
  text = news.report(state, session.player, session.visit, seen)
  seen = news.latest(state, session.player, session.visit)
  connection.send(text)
}

// Delays go by the clock itself, since a change's own time stands still if the clock is set back by
// up to a minute.
fn run_command(session: Session, command: protocol.Command) -> Text {
  now = Clock.now()
  change((state, _) => commands.run(edit state, session.player, session.visit, command, now))
}

// The notebook of a large museum takes a while, so other players are served meanwhile.
fn run_query(player: PlayerName, query: protocol.Query) -> Text {
  state = database.state()
  cores.compute(() => queries.run(state, player, query)) else fail listener.EndReason.aborted
}
