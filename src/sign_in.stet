// The start of a connection, up to the point where it's known who the player is.
import error
import server/account
import server/credentials
import server/listener
import server/rate
import ./refusal { Refusal }
import ./state { change, database }
import ./words { PlayerName }

// A line of 256 bytes can join, and "login" is a letter longer.
const max_line_size = 257
const joins = rate.Rate { name: "joins", n: 200, per: 1h }

const instructions = "Type: join NAME PASSWORD, or if you've been here before: login NAME PASSWORD"

// Returns none if the connection should be closed.
pub fn identify(edit connection: listener.Connection) -> PlayerName? {
  connection.send("A sphinx guards the city gate, and she is running short of riddles.\n")
  connection.send("{instructions}\n")
  loop {
    connection.mark_idle()
    line = connection.read_line(max_line_size).utf8() else return none
    (command, arguments) = first_word(line)
    (name, password) = first_word(arguments)
    match command.lower_ascii()[..] {
      "join" => return join(connection, name, password) catch Refusal(refusal) {
        connection.send("! {refusal.message}\n")
        continue
      }
      "login" => return log_in(connection, name, password) catch Refusal(refusal) {
        connection.send("! {refusal.message}\n")
        return none
      }
      "help" | "" => connection.send("{instructions}\n")
      "quit" => return none
      // The client may be speaking another protocol, so its later lines mustn't run as commands.
      else => {
        connection.send("! She doesn't talk to strangers. Connect again, and join or log in.\n")
        return none
      }
    }
  }
}

// Returns the first word, and the rest.
fn first_word(text: Str) -> (Str, Str) {
  (word, rest) = text.trim().cut(' ')
  (word, (rest else "").trim())
}

fn join(connection: listener.Connection, typed_name: Str, password: Str) -> PlayerName {
  name = PlayerName.of(typed_name.lower_ascii()) else fail Refusal.bad_name
  if "login {name} {password}".size > max_line_size { fail Refusal.password_too_long }
  if not rate.spend(joins, "{connection.source()}", 1) { fail Refusal.too_many_attempts }
  hash = account.check_and_hash(
    password,
    account.PasswordRules {},
  ) catch error.Error { status: 400, .. } {
    fail Refusal.bad_password
  }

  change(state => state.add_player(name, hash))
  name
}

fn log_in(connection: listener.Connection, typed_name: Str, password: Str) -> PlayerName {
  name = PlayerName.of(typed_name.lower_ascii()) else fail Refusal.bad_name
  outcome = account.authenticate_conn(
    connection.socket,
    credentials.wrap_password(name, password),
    _ => (name, (try database.state().players.get(name)).secret_hash(), 0),
  )
  match outcome {
    :known(_) => name
    :unknown | :bad | :expired | :bad_with_reason(_) => fail Refusal.wrong_password
    :down => fail Refusal.too_many_attempts
    :failed(failure) => fail failure
  }
}
