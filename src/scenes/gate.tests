// Being asked a riddle, and answering it.
import tasks
import server/scenarios { close, wait }
import ./helpers {
  act, comb_is_right, comb_riddle, confirm, hear, join, log_in, needs_material, news_after_wait,
  restart, say, stock_museum, with_server,
}

with scenarios

// ## The gate

test "a place in line is shared by a player's connections, and a restart ends it" {
  with_server(() => {
    join("ann")
    join("bo")
    _ = log_in("ann again", "ann")
    expect say("ann", "wait").starts_with("You are number 1 in line.")
    expect hear("ann again") == needs_material
    expect say("ann again", "wait") == "! You're already in line."

    close("ann again")
    wait(1s)
    expect say("bo", "wait").starts_with("You are number 2 in line.")
    expect say("bo", "leave") == "You step out of the line."
    expect say("bo", "leave") == "! You aren't in line."

    close("ann")
    wait(1s)
    expect say("bo", "wait").starts_with("You are number 1 in line.")

    restart(["bo"])
    expect say("bo", "wait").starts_with("You are number 1 in line.")
  })
}

test "a riddle is kept for its traveler through a power failure" {
  with_server(() => {
    stock_museum()
    expect say("tia", "riddle").starts_with("! You have no riddle.")
    expect news_after_wait("tia") == "* Riddle 1: {comb_riddle}"
    expect say("tia", "wait").starts_with("! You already have a riddle.")

    restart()
    expect log_in("tia again", "tia").ends_with("\n* Riddle 1: {comb_riddle}")
    expect say("tia again", "riddle") == "Riddle 1: {comb_riddle}"
  })
}

test "a stumped sphinx says so once, and serves the line in order when she has material" {
  with_server(() => {
    stock_museum()
    _ = say("ann", "add saw")
    confirm(["saw is sharp"])
    for name in ["zed", "cy"] {
      join(name)
      expect news_after_wait(name) == needs_material
    }

    confirm(["saw has teeth"])  // It could still be a comb or a dog.
    expect hear("zed") == "* Riddle 1: I have no teeth. What am I?"
    expect hear("cy") == ""
    expect hear("ann") == ""

    confirm(["saw cannot eat"])
    expect hear("cy") == "* Riddle 2: I can eat. What am I?"
  })
}

test "a stumped sphinx wakes when an object goes, or when a retraction confirms a fact" {
  with_server(() => {
    stock_museum()
    join("cy")
    _ = say("cy", "add saw")
    confirm(["saw has teeth"])
    _ = say("cy", "vouch saw has no teeth")
    expect news_after_wait("tia") == needs_material

    wait(10m)
    (name, line) = each(("ann", "remove saw"), ("cy", "retract saw has no teeth"))
    expect act(name, line)
    expect hear("tia").starts_with("* Riddle 1:")
  })
}

test "travelers who arrive at once get different riddles" {
  with_server(() => {
    stock_museum()
    for name in ["cy", "di", "ed"] { join(name) }
    heard = simulate(
      only: [],
      () => tasks.map(["tia", "cy", "di", "ed"], name => news_after_wait(name) + hear(name)),
    )
    expect heard.has(needs_material)
    for riddle in [comb_riddle, "I can eat. What am I?", "I have no teeth. What am I?"] {
      expect heard.count(text => text.ends_with(riddle)) == 1
    }
  })
}

// ## Answers

test "the right answer earns one passage, even at the second guess" {
  with_server(() => {
    stock_museum()
    expect say("tia", "answer comb").starts_with("! You have no riddle.")
    _ = news_after_wait("tia")
    expect say("tia", "answer cmob").starts_with("! That wasn't in the museum")
    expect say("tia", "answer dog") == "No: dog can eat. You have one more guess."
    expect say("tia", "answer A comb!") == comb_is_right
    expect say("tia", "answer comb").starts_with("! You have no riddle.")
    expect news_after_wait("tia").starts_with("* Riddle 2:")
  })
}

test "a traveler who fails is turned away for half a minute, and the riddle is spent" {
  with_server(() => {
    stock_museum()
    _ = news_after_wait("tia")
    if each(true, false) {
      expect say("tia", "give up") == "The answer was comb. She turns you away."
    } else {
      _ = say("tia", "answer dog")
      expect say("tia", "answer spoon")
        == "No: spoon has no teeth. The answer was comb. She turns you away."
    }

    for line in ["answer comb", "give up"] {
      expect say("tia", line).starts_with("! You have no riddle.")
    }

    wait(28s)
    expect say("tia", "wait").starts_with("! She turned you away.")
    wait(2s)
    next = news_after_wait("tia")
    expect next.starts_with("* Riddle 2:") and not next.ends_with(comb_riddle)
  })
}

test "a riddle is judged by the museum as it stood when asked" {
  with_server(() => {
    stock_museum()
    _ = news_after_wait("tia")
    _ = say("bo", "add saw")
    confirm(["saw has teeth", "saw cannot eat", "dog cannot eat"])
    for statement in ["comb has teeth", "comb cannot eat"] { _ = say("bo", "retract {statement}") }

    expect say("ann", "remove comb") == "Removed comb."
    expect say("tia", "answer saw").starts_with("! That wasn't in the museum")
    expect say("tia", "answer dog").starts_with("No, not by what she knew when she asked.")
    expect say("tia", "answer comb") == comb_is_right
  })
}

test "an object that was removed and added again isn't a choice for an earlier riddle" {
  with_server(() => {
    stock_museum()
    _ = news_after_wait("tia")
    for statement in ["dog has teeth", "dog can eat"] { expect act("bo", "retract {statement}") }
    expect act("ann", "remove dog") and act("ann", "add dog")
    if each(false, true) { confirm(["dog can eat"]) }

    expect say("tia", "answer dog").starts_with("! That wasn't in the museum")
    expect say("tia", "answer spoon").ends_with("You have one more guess.")
  })
}

test "answering on two connections at once earns one passage" {
  with_server(() => {
    stock_museum()
    _ = news_after_wait("tia")
    _ = log_in("tia again", "tia")
    replies =
      simulate(only: [], () => tasks.map(["tia", "tia again"], on => say(on, "answer comb")))
    expect replies.sorted() == ["! You have no riddle. To get one, type: wait", comb_is_right]
  })
}

test "guessing on three connections at once gives two guesses" {
  with_server(() => {
    stock_museum()
    _ = news_after_wait("tia")
    for on in ["second", "third"] { _ = log_in(on, "tia") }
    replies =
      simulate(only: [], () => tasks.map(["tia", "second", "third"], on => say(on, "answer dog")))
    expect replies.sorted() == [
      "! You have no riddle. To get one, type: wait",
      "No: dog can eat. The answer was comb. She turns you away.",
      "No: dog can eat. You have one more guess.",
    ]
  })
}

test "nobody can answer or give up another traveler's riddle" {
  with_server(() => {
    stock_museum()
    join("cy")
    _ = news_after_wait("tia")
    for line in ["answer comb", "give up", "riddle"] {
      expect say("cy", line).starts_with("! You have no riddle.")
    }

    expect say("tia", "answer comb") == comb_is_right
  })
}
