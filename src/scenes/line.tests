// A place in line, as a player's connections come and go.
import random
import tasks
import server/scenarios { checkpoint, close, send_sigterm, set_disk_fault, wait, write_bytes }
import ./helpers {
  act, consult, hear, in_line_at, join, log_in, needs_material, news_after_wait, password,
  reply_to_wait, say, stock_museum, with_server,
}

with scenarios

// Cy and then Di are in line, and the disk is too slow or too broken for the line to change.
fn jam_the_line() {
  for name in ["ann", "cy", "di", "ed"] { join(name) }
  for name in ["cy", "di"] { expect news_after_wait(name) == needs_material }
  set_disk_fault(each(:slow(3s), :error, :full))
  _ = write_bytes("ann", "add comb\n", 100ms)
}

fn mend_the_disk() {
  wait(10s)
  set_disk_fault(:ok)
  wait(30s)
}

test "a traveler who reconnects keeps their place when the first connection drops" {
  with_server(() => {
    for name in ["cy", "di", "ed"] { join(name) }
    for name in ["cy", "di"] { expect news_after_wait(name) == needs_material }
    expect log_in("cy again", "cy").ends_with(needs_material)
    close("cy")
    wait(1s)
    expect reply_to_wait("ed") == in_line_at(3)

    stock_museum()
    expect hear("cy again").starts_with("* Riddle 1:")
  })
}

test "a place outlasts a quit, and ends with the player's last connection" {
  with_server(() => {
    for name in ["cy", "di", "ed"] { join(name) }
    expect news_after_wait("cy") == needs_material
    _ = log_in("cy again", "cy")
    expect say("cy", "quit") == "Farewell."
    expect reply_to_wait("di") == in_line_at(2)

    close("cy again")
    wait(1s)
    expect reply_to_wait("ed") == in_line_at(2)
    _ = log_in("cy later", "cy")
    expect say("cy later", "leave") == "! You aren't in line."
  })
}

test "however connections come and go, a place lasts just while its player has one" (seed: u64) {
  set_time_limit(120s)
  with_server(() => {
    travelers: List<Text> = ["cy", "di", "ed"]
    for name in travelers + ["zed"] { join(name) }

    // Each signed-in connection and its player, and the line in order.
    var open = travelers.map(name => (name, name)), line = List<Text>()
    var rng = random.new(seed)
    for step in 0..30 {
      name = travelers[rng.below(travelers.size)]
      own = open.filter(((_, player)) => player == name)
      if own.is_empty() or rng.chance(0.25) {
        expect log_in("{step}", name).ends_with(needs_material) == line.has(name)
        open.push(("{step}", name))
        continue
      }

      (on, _) = own[rng.below(own.size)]
      match rng.below(8) {
        0..=2 => if line.has(name) {
          expect reply_to_wait(on) == "! You're already in line."
        } else {
          line.push(name)
          expect reply_to_wait(on) == in_line_at(line.size)
        }
        3 => {
          expect act(on, "leave") == line.has(name)
          line.retain(it => it != name)
        }
        4 => {
          _ = hear("stranger {step}")
          expect not act("stranger {step}", "login {name} not the password")
        }
        else => {
          if rng.chance(0.5) { expect consult(on, "quit") == "Farewell." } else { close(on) }
          open.retain(((connection, _)) => connection != on)
          if own.size == 1 { line.retain(it => it != name) }
        }
      }

      expect reply_to_wait("zed") == in_line_at(line.size + 1) and act("zed", "leave")
    }

    stock_museum()
    for (on, name) in open {
      riddle = consult(on, "riddle")
      expect riddle.starts_with(
        if line.find(name) is some(at) { "Riddle {at + 1}:" } else { "! You have no riddle." }
      )
    }
  })
}

test "when connections close and sign in at once, those who stay keep their places" {
  with_server(() => {
    for name in ["cy", "di", "ed"] { join(name) }
    for (on, name) in [("cy 2", "cy"), ("cy 3", "cy"), ("di 2", "di")] { _ = log_in(on, name) }
    for name in ["di", "cy"] { expect news_after_wait(name) == needs_material }
    _ = hear("cy 4")
    lines = [
      ("cy", "quit"),
      ("cy 2", "quit"),
      ("cy 4", "login cy {password}"),
      ("di", "quit"),
      ("di 2", "quit"),
    ]
    _ = simulate(only: [], () => tasks.map(lines, ((on, line)) => say(on, line)))
    close("cy 3")
    expect reply_to_wait("ed") == in_line_at(2)
    expect reply_to_wait("cy 4") == "! You're already in line."
  })
}

test "a player who comes and goes while the disk is in trouble has no place afterward" {
  with_server(() => {
    jam_the_line()
    expect log_in("cy again", "cy").ends_with(needs_material)
    for on in ["cy again", "cy"] { close(on) }
    mend_the_disk()
    expect reply_to_wait("ed") == in_line_at(2)
  })
}

test "a player who's back before their place has been cleared isn't told that they keep it" {
  with_server(() => {
    jam_the_line()
    close("cy")
    expect log_in("cy again", "cy") == "Welcome, cy. To see what you can do, type: help"
    mend_the_disk()
    expect reply_to_wait("cy again") == in_line_at(2)
  })
}

test "a shutdown doesn't wait for the disk to let a place be cleared" {
  with_server(() => {
    jam_the_line()
    close("cy")
    wait(5s)
    since = checkpoint()
    send_sigterm()
    expect since.exit_codes() == [0] and checkpoint().at - since.at < 3_000
  })
}
