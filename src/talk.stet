// Handles one connection.
import error
import net
import server/listener
import ./session
import ./sign_in

pub const options: listener.Options = listener.Options {
  idle_timeout: 5m,
  shutdown_timeout: 4s,
  files_per_connection: 0,
}

pub fn handle_connection(edit connection: listener.Connection) {
  converse(edit connection) catch error.Error(failure) {
    Log.line("can't serve a player: {failure}")
    connection.send("! The server is in trouble, and may not have saved that. Come back later.\n")
  }
}

fn converse(edit connection: listener.Connection) {
  name = sign_in.identify(edit connection) else return
  session.run(edit connection, name)
}

pub fn send_goodbye(socket: net.Conn, reason: listener.EndReason) {
  match reason {
    :full => _ = Net.write(socket, "! The road is too crowded. Come back later.\n")
    :draining => _ = Net.write(socket, "! The gate is closing. Come back later.\n")
    :idle => _ = Net.write(socket, "! She has grown tired of your silence.\n")
    :too_long => _ = Net.write(socket, "! That line is too long.\n")
    :stopped(_) | :closed | :aborted => {}
  }
}
