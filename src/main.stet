// sphinx --listen HOST:PORT [--data DIR]
//
// A gate guarded by a sphinx, who makes riddles from the facts that players give her.
import cli
import net
import system
import tasks
import server/account
import server/listener
import server/saved_state
import ./commands
import ./players
import ./sign_in
import ./sphinx
import ./state { database }
import ./talk
import ./visits { Register, Visits }

// The claims on `commands.run` say who earns what, and there's no way around them.
claim never uses players.Player.guess except [commands.run]
claim never uses players.Player.add_credit except [commands.run]

// Outside players.stet, a password's hash is only read to check a login.
claim never uses players.Player.secret_hash except [sign_in.log_in]

data Options is cli.Cli {
  listen: net.Address,  // where players connect
  data: cli.File?,      // the folder that holds the game (data by default)
}

fn run_listener(address: net.Address) {
  has_listened = listener.serve(
    address.host,
    address.port,
    talk.options,
    port => Console.line("listening on {address.line_with_port(port)}"),
    connection => talk.handle_connection(edit connection),
    talk.send_goodbye,
    background: sphinx.keep_the_gate,
  )
  if not has_listened { tasks.quit(1) }
}

// The exit code is 2 for a bad option, 3 if the data is in use, 4 if it's damaged, and 1 for any
// other failure.
fn main() {
  system.private_file_modes()
  options = cli.read<Options>("sphinx")
  data: Path = options.data?.path() else "data"
  account.reserve_hash_memory()
  var recent_logins = account.MemoryLoginCache.new()
  with account.LoginCache = edit recent_logins, Visits = Register() {
    with saved_state.Store = database.open_in(data, saved_state.Options {}) {
      database.upkeep().run(() => run_listener(options.listen))
    }
  }
}
