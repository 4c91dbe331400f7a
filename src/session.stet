// A signed-in player's conversation. A write gets its reply only once it's on disk, and a read sees
// only what's on disk.
import cores
import tasks
import server/listener
import ./commands
import ./interview { Interview }
import ./news { News }
import ./protocol
import ./queries
import ./refusal { Refusal }
import ./state { change, change_by_clock, database }
import ./visits { SessionId, Visit, Visits }
import ./waiting
import ./words { PlayerName }

const max_line_size = 256

// However the connection ends, its Session is dropped, so no riddle is spent on someone who's gone.
unique type Session { visit: Visit, id: SessionId } cleanup sign_out(visit, id)

// A player's place in line goes with their last connection. If that can't be saved, it's tried
// again each second.
fn sign_out(visit: Visit, id: SessionId) {
  is_over = Visits.depart(visit, id)
  if not is_over { return }

  var has_logged = false
  loop {
    change(state => state.line.leave(visit)) catch e {
      if not has_logged {
        Log.line("can't take {visit.player} out of the line yet: {e}")
      }

      has_logged = true
      should_retry = database.state().line.has(visit) and not listener.is_stopping()
      if should_retry and tasks.sleep(1s) is :woke { continue }
    }

    return
  }
}

pub fn run(edit connection: listener.Connection, player: PlayerName) {
  id = SessionId(Random.bytes(8).le64(0) else panic("it has 8 bytes"))
  session = Session { visit: Visits.arrive(player, id), id }
  connection.send("Welcome, {player}. To see what you can do, type: help\n")
  connection.idle_timeout = forever  // A player may only listen. TCP keepalive drops a dead one.
  var seen = news.at_sign_in(database.state(), player)
  var interview = Interview(player)
  loop {
    typed = next_line(
      edit connection,
      session.visit,
      edit seen,
    ) catch listener.EndReason(:too_long) {
      connection.skip_line()
      connection.send("! That line is too long.\n")
      continue
    }

    reply = match protocol.parse(typed) {
      :query(query) => run_query(player, query)
      :command(command) => run_command(player, command)
      :waiting(command) => run_waiting_command(session.visit, command)
      :question(named) => interview.begin(named)
      :yes_or_no(holds) => interview.answer(holds)
      :skip => interview.skip()
      :nothing => continue
      :quit => return connection.send("Farewell.\n")
    } catch Refusal(refusal) {
      "! {refusal.message}"
    }

    connection.send("{reply}\n")
  }
}

// Sends the player their news until they send a line.
fn next_line(edit connection: listener.Connection, visit: Visit, edit seen: News) -> List<u8> {
  loop {
    send_news(edit connection, visit, edit seen)
    connection.mark_idle()
    watch = database.watch(state => news.latest(state, visit) != seen)
    return connection.read_line_or(max_line_size, watch.key, () => watch.is_due()) else continue
  }
}

fn send_news(edit connection: listener.Connection, visit: Visit, edit seen: News) {
  state = database.state()
  text = news.report(state, visit, seen)
  seen = news.latest(state, visit)
  connection.send(text)
}

fn run_command(player: PlayerName, command: protocol.Command) -> Text {
  change_by_clock((state, clock_time) => commands.run(edit state, player, command, clock_time))
}

fn run_waiting_command(visit: Visit, command: protocol.WaitingCommand) -> Text {
  change_by_clock((state, clock_time) => waiting.run(edit state, visit, command, clock_time))
}

// The notebook of a large museum takes a while, so other players are served meanwhile.
fn run_query(player: PlayerName, query: protocol.Query) -> Text {
  state = database.state()
  cores.compute(() => queries.run(state, player, query)) else fail listener.EndReason.aborted
}
