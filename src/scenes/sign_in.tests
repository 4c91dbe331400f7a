// Joining, logging in, and what a connection may send.
import tasks
import server/scenarios { wait, write_bytes }
import ./helpers { consult, hear, join, password, restart, say, with_server }

with scenarios

test "a name belongs to whoever joined with it, even after a power failure" {
  with_server(() => {
    join("ann")
    restart()
    expect consult("thief", "join Ann another password").starts_with("! That name is taken.")
    reply = write_bytes("thief", "login ann another password\n", 10s)
    expect reply.bytes() == "! That name and password don't match.\n" and reply.is_closed()
    expect consult("ghost", "login bo {password}") == "! That name and password don't match."
    expect consult("back", "LOGIN Ann {password}\r").starts_with("Welcome, ann.")
  })
}

test "a bad name or a weak password can be corrected" {
  with_server(() => {
    expect consult("ann", "join a.n {password}").starts_with("! A name is")
    expect say("ann", "join ann short").starts_with("! A password needs")
    expect say("ann", "join ann").starts_with("! A password needs")
    expect say("ann", "help").starts_with("Type: join")
    expect say("ann", "join ann {password}").starts_with("Welcome, ann.")
  })
}

test "a player who joined with a line of 256 bytes can log in" {
  with_server(() => {
    long = "x".repeat(256 - "join ann ".size)
    expect consult("ann", "join ann {long}").starts_with("Welcome, ann.")
    expect consult("back", "login ann {long}").starts_with("Welcome, ann.")
  })
}

test "at any length, a player can log in exactly if they were able to join" {
  with_server(() => {
    name = "n".repeat(each(1, 20))
    ending = each("", "\r")
    typed = "{name} ".pad_end(each(249..=254), 'x') + ending
    has_joined = consult("first", "join {typed}").starts_with("Welcome")
    expect consult("back", "login {typed}").starts_with("Welcome") == has_joined
  })
}

test "a stranger's line that isn't a command closes the connection" {
  with_server(() => {
    expect consult("robot", "EHLO x\njoin ann {password}").starts_with("! She doesn't talk")
    _ = hear("binary")
    expect write_bytes("binary", concat([[0xff, '\n'], "join ann {password}\n"]), 1s).is_closed()
    join("ann")
  })
}

test "when two join with one name at once, only one gets it" {
  with_server(() => {
    replies = simulate(only: [], () => {
      tasks.map(["a", "b"], connection => consult(connection, "join ann {password}"))
    })

    expect replies.count(reply => reply.starts_with("Welcome")) == 1
    expect replies.count(reply => reply.starts_with("! That name is taken.")) == 1
  })
}

test "before sign-in, an empty line repeats the instructions, and quit closes without a word" {
  with_server(() => {
    instructions = hear("di").lines()[1]
    expect instructions.starts_with("Type: join") and say("di", "") == instructions
    reply = write_bytes("di", "quit\n", 1s)
    expect reply.bytes() == "" and reply.is_closed()
  })
}

test "before sign-in, a line that's too long closes the connection, but such a password doesn't" {
  with_server(() => {
    expect consult("di", "join di {"x".repeat(249)}") == "! That password is too long."
    expect say("di", "help").starts_with("Type: join")
    reply = write_bytes("di", "{"x".repeat(258)}\n", 1s)
    expect reply.bytes() == "! That line is too long.\n" and reply.is_closed()
  })
}

test "after sign-in, a line may have 256 bytes, and a longer one is only refused" {
  with_server(() => {
    join("ann")
    expect say("ann", "scores".pad_end(256)).starts_with("Solvers:")
    expect say("ann", "scores".pad_end(257)) == "! That line is too long."
    for line in ["museum please", "give"] {
      expect say("ann", line) == "! She doesn't follow you. Type: help"
    }
  })
}

test "five minutes of silence closes a connection, unless it has signed in" {
  with_server(() => {
    join("ann")
    _ = hear("stranger")
    wait(5m - 5s)
    expect hear("stranger") == ""
    reply = write_bytes("stranger", "", 5s)
    expect reply.bytes() == "! She has grown tired of your silence.\n" and reply.is_closed()

    wait(1h)
    expect say("ann", "museum").starts_with("The museum is empty.")
  })
}
