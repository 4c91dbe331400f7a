// Crashes, bad disks and shutdowns.
import server/scenarios { checkpoint, send_sigterm, set_disk_fault, wait, write_bytes }
import ./helpers {
  act, asks, comb_is_right, comb_riddle, contributors, hear, join, just_the_comb, log_in,
  needs_material, news_after_wait, no_history, restart, say, stock_museum, stock_with_kite,
  with_server,
}

with scenarios

// These run many times, each with a different fault inside `simulate`: a crash, a power loss, a
// full disk or a failed sync, at each write and sync in turn.
test "whatever fails, a riddle that was heard stays with its traveler and isn't asked again" {
  with_server(() => {
    stock_museum()
    heard = simulate(() => say("tia", "wait") + hear("tia"))

    restart()
    has_riddle = log_in("tia again", "tia").contains(comb_riddle)
    expect has_riddle or not heard.contains("Riddle")

    join("cy")
    expect news_after_wait("cy").contains(comb_riddle) == not has_riddle
    expect act("cy", "give up") and act("tia again", "give up") == has_riddle
    expect say("cy", "scores").contains(if has_riddle { "ann 2, bo 2" } else { "ann 1, bo 1" })
  })
}

test "whatever fails, an answer earns its passage once, and a confirmed one is kept" {
  with_server(() => {
    stock_museum()
    _ = news_after_wait("tia")
    reply = simulate(() => say("tia", "answer comb"))

    restart()
    is_open = log_in("tia again", "tia").contains(comb_riddle)
    expect not (is_open and reply == comb_is_right)
    if is_open { expect say("tia again", "answer comb") == comb_is_right }
    expect say("tia again", "scores").ends_with("You have 1 passage and 0 credit.")
  })
}

test "whatever fails, credit comes once, and only with the end of its riddle" {
  with_server(() => {
    stock_museum()
    _ = news_after_wait("tia")
    _ = say("tia", "answer dog")
    ending = each("answer comb", "answer spoon", "give up")
    _ = simulate(() => say("tia", ending))

    restart(["tia"])
    if act("tia", "riddle") {
      expect contributors("tia") == "nobody yet" and act("tia", ending)
    }

    expect contributors("tia") == "ann 1, bo 1"
  })
}

test "whatever fails, a riddle is in the history exactly when it has ended" {
  with_server(() => {
    stock_museum()
    _ = news_after_wait("tia")
    ending = each("answer comb", "give up")
    reply = simulate(() => say("tia", ending))

    restart(["tia"])
    if act("tia", "riddle") {
      expect not reply.contains("comb")
      for line in ["history", "history comb"] { expect say("tia", line) == no_history }
      expect act("tia", ending)
    }

    for line in ["history", "history comb"] { expect say("tia", line) == just_the_comb }
  })
}

test "whatever fails, a guess that she called wrong isn't given back" {
  with_server(() => {
    stock_museum()
    _ = news_after_wait("tia")
    reply = simulate(() => say("tia", "answer dog"))

    restart()
    expect log_in("tia again", "tia").contains(comb_riddle)
    is_last_guess = say("tia again", "answer spoon").ends_with("She turns you away.")
    expect is_last_guess or not reply.contains("No:")
  })
}

test "whatever fails, a yes that she noted is kept" {
  with_server(() => {
    stock_with_kite()
    _ = say("cy", "question kite")
    reply = simulate(() => say("cy", "yes"))

    restart(["cy"])
    is_kept = say("cy", "look kite").contains("kite has teeth (1 for, 0 against")
    expect is_kept or not reply.contains("Noted.")
    expect say("cy", "question kite")
      == asks(if is_kept { "kite can eat" } else { "kite has teeth" })
  })
}

test "a riddle that goes stale while it waits to be saved isn't asked" {
  with_server(() => {
    stock_museum()
    expect act("ann", "add saw") and act("bo", "vouch saw is sharp")
    set_disk_fault(:slow(1s))

    // The sphinx sees only what's on disk, so she composes a riddle without the saw.
    _ = write_bytes("ann", "vouch saw is sharp\n", 100ms)
    _ = say("tia", "wait")
    wait(10s)
    expect say("tia", "riddle").ends_with("! You have no riddle. To get one, type: wait")
  })
}

test "a shutdown says goodbye to those in line, and doesn't wait for them" {
  with_server(() => {
    join("tia")
    expect news_after_wait("tia") == needs_material
    since = checkpoint()
    send_sigterm()
    expect since.exit_codes() == [0] and checkpoint().at - since.at < 3_000
    expect hear("tia") == "! The gate is closing. Come back later."
  })
}
