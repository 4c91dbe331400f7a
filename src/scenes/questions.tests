// Her questions, and the replies yes, no and skip.
import tasks
import server/scenarios { wait }
import ./helpers {
  act, asks, comb_is_right, comb_riddle, confirm, credit_news, hear, join, log_in, needs_material,
  news_after_wait, noted_once, restart, sample_facts, say, stock_museum, stock_with_kite, storeroom,
  with_server,
}

with scenarios

const no_more =
  "She has no more questions for you. To give her something new, type: vouch OBJECT FACT"

const no_question = "! She has no question open with you. Type: question"

test "two players describe a new object by answering her questions" {
  with_server(() => {
    stock_museum()
    join("cy")
    expect say("cy", "question") == no_more and say("cy", "yes") == no_question
    expect say("cy", "question unicorn") == say("cy", "look unicorn")
    expect not act("cy", "question unicorn")
    expect act("ann", "add kite") and say("ann", "question") == no_more
    expect say("ann", "question kite") == asks("kite has teeth")
    expect say("ann", "no") == "{noted_once("kite has no teeth")}\n{asks("kite can eat")}"
    expect say("ann", "no") == "{noted_once("kite cannot eat")}\n{no_more}"
    expect say("ann", "no") == no_question
    expect say("ann", "museum").ends_with(storeroom("kite"))

    expect say("bo", "question") == asks("kite has teeth")
    expect say("bo", "no")
      == "Noted. Confirmed: kite has no teeth (2 for, 0 against).\n{asks("kite can eat")}"
    expect say("bo", "museum") == "The museum holds 4 objects: comb, dog, kite, spoon."
    expect say("bo", "no") == "Noted. Confirmed: kite cannot eat (2 for, 0 against).\n{no_more}"
    expect say("bo", "notebook").lines()[1..].map(line => line.cut('.').0.trim())
      == ["kite and spoon"]
  })
}

test "Bo confirms the sample museum as README.md shows" {
  with_server(() => {
    for name in ["ann", "bo"] { join(name) }
    for object in ["comb", "dog", "spoon"] { expect act("ann", "add {object}") }
    for fact in sample_facts { expect act("ann", "vouch {fact}") }
    var heard = say("bo", "question")
    for (statement, reply) in [
      ("comb can eat", "no"),
      ("dog can eat", "yes"),
      ("spoon can eat", "no"),
      ("comb has teeth", "yes"),
      ("spoon has teeth", "no"),
      ("dog has teeth", "yes"),
    ] {
      expect heard.ends_with(asks(statement))
      heard = say("bo", reply)
      expect heard.starts_with("Noted. Confirmed:")
    }

    expect heard.ends_with(no_more) and news_after_wait("bo") == "* Riddle 1: {comb_riddle}"
  })
}

test "help lists the commands for her questions" {
  with_server(() => {
    join("ann")
    help = say("ann", "help")
    for command in ["question [OBJECT]", "yes, no", "skip"] { expect help.contains("\n{command} ") }
  })
}

test "a traveler can answer a stumped sphinx's questions, in line and with a riddle" {
  with_server(() => {
    stock_with_kite()
    confirm(["kite can fly"])
    expect news_after_wait("cy") == needs_material
    expect say("cy", "question") == asks("kite has teeth")
    expect say("cy", "no") == "{noted_once("kite has no teeth")}\n{asks("spoon can fly")}"
    expect say("bo", "question") == asks("kite has teeth") and act("bo", "no")
    expect hear("cy") == "* Riddle 1: {comb_riddle}"
    expect say("cy", "no").starts_with(noted_once("spoon cannot fly"))
    expect say("cy", "answer comb") == "{comb_is_right}\n{credit_news(1)}"
  })
}

test "a skipped question isn't asked again, except on another connection" {
  with_server(() => {
    stock_with_kite()
    confirm(["kite has no teeth", "kite cannot eat"])
    expect act("ann", "vouch kite has a tail")
    expect say("cy", "question") == asks("kite has a tail")
    expect say("cy", "yes")
      == "Noted. Confirmed: kite has a tail (2 for, 0 against).\n{asks("spoon has a tail")}"
    for next in [asks("comb has a tail"), asks("dog has a tail"), no_more] {
      expect say("cy", "skip") == "Skipped.\n{next}"
    }

    expect say("cy", "question spoon") == no_more
    _ = log_in("cy again", "cy")
    expect say("cy again", "skip") == no_question
    expect say("cy again", "question") == asks("spoon has a tail") and act("cy again", "yes")
    expect say("cy again", "look spoon")
      .ends_with("Unconfirmed: spoon has a tail (1 for, 0 against, needs 1 more).")
  })
}

test "she asks in the affirmative, and a player's own voice leads only them to more questions" {
  with_server(() => {
    stock_museum()
    join("cy")
    expect act("ann", "vouch dog cannot fly")
    expect say("bo", "question") == asks("dog can fly")
    expect say("bo", "yes")
      == "Noted. Unconfirmed: dog can fly (1 for, 1 against, needs 2 more).\n{asks("comb can fly")}"
    expect say("cy", "question") == asks("dog can fly")
    expect say("cy", "skip") == "Skipped.\n{no_more}"
  })
}

test "being asked and skipping change nothing, and a skip stays if the name is added again" {
  with_server(() => {
    stock_with_kite()
    views = ["museum", "notebook", "scores", "look kite", "look dog"]
    before = views.map(line => say("bo", line))
    expect say("cy", "question kite") == asks("kite has teeth")
    expect say("cy", "skip") == "Skipped.\n{asks("kite can eat")}"
    expect views.map(line => say("bo", line)) == before

    expect act("ann", "remove kite") and act("ann", "add kite")
    expect say("cy", "question kite") == asks("kite can eat")
    expect say("bo", "question kite") == asks("kite has teeth")
  })
}

test "a question is withdrawn when its object is removed, even if the name is added again" {
  with_server(() => {
    stock_with_kite()
    expect say("cy", "question kite") == asks("kite has teeth")
    expect act("ann", "remove kite")
    reply = each("yes", "no", "skip")
    if each(true, false) { expect say("cy", reply) == no_question }
    expect act("ann", "add kite")
    expect say("cy", reply) == no_question
    expect say("cy", "look kite").contains("Nothing is known.")
  })
}

test "an answer counts though the fact was confirmed meanwhile, and outlasts its question" {
  with_server(() => {
    stock_with_kite()
    expect say("cy", "question kite") == asks("kite has teeth")
    confirm(["kite has no teeth"])
    expect say("cy", "no")
      == "Noted. Confirmed: kite has no teeth (3 for, 0 against).\n{asks("kite can eat")}"

    restart(["cy"])
    expect say("cy", "no") == no_question
    expect say("cy", "look kite")
      == "kite, given by ann\n  Confirmed: kite has no teeth (3 for, 0 against)."
  })
}

test "she doesn't ask what a player has no room to vouch for, and a refused answer can be repeated" {
  with_server(() => {
    stock_museum()
    for part in 1..=98 { expect act("ann", "vouch dog has part{part}") }
    expect act("bo", "vouch dog can swim")
    expect say("ann", "question dog") == no_more
    expect act("ann", "retract dog has part98")
    expect say("ann", "question dog") == asks("dog can swim")

    expect act("ann", "vouch dog has part98")
    expect say("ann", "yes")
      == "! You've vouched for as many facts about that object as one player may."
    expect act("ann", "retract dog has part98")
    expect say("ann", "yes") == "Noted. Confirmed: dog can swim (2 for, 0 against).\n{no_more}"
  })
}

test "only another question replaces the open one, and only on its own connection" {
  with_server(() => {
    stock_with_kite()
    expect act("ann", "add rope")
    expect say("cy", "question rope") == asks("rope has teeth")
    expect say("cy", "question the Kite?") == asks("kite has teeth")
    for line in ["question unicorn", "question the", "yes please", "x".repeat(300)] {
      expect not act("cy", line)
    }

    expect act("cy", "look dog")
      and act("cy", "add saw")
      and news_after_wait("cy").starts_with("* Riddle")
    _ = log_in("cy again", "cy")
    expect say("cy again", "yes") == no_question and say("cy again", "question") == no_more
    expect say("cy", "Yes.") == "{noted_once("kite has teeth")}\n{asks("kite can eat")}"
    expect say("cy", "question") == no_more and say("cy", "yes") == no_question
  })
}

test "a yes is for the object and the article that were shown, however the words could be read" {
  with_server(() => {
    for name in ["ann", "bo"] { join(name) }
    expect act("ann", "add tin") and act("ann", "vouch tin can has a lid")
    expect act("ann", "add tin can")
    expect say("bo", "question") == asks("tin can has a lid") and act("bo", "yes")
    expect say("bo", "look tin").ends_with("(2 for, 0 against).")
    expect say("bo", "look tin can").contains("Nothing is known.")

    expect act("ann", "vouch tin has a rim")
    expect say("bo", "question") == asks("tin has a rim")
    expect act("ann", "retract tin has a rim")
    expect say("bo", "yes").starts_with(noted_once("tin has a rim"))
  })
}

test "players who answer one question at once each add their own voice" {
  with_server(() => {
    stock_with_kite()
    lines = [("ann", "no"), ("bo", "no"), ("cy", "yes"), ("tia", "no")]
    for (name, _) in lines { expect say(name, "question kite") == asks("kite has teeth") }
    replies = simulate(only: [], () => tasks.map(lines, ((name, line)) => say(name, line)))
    expect replies.all(
      reply => reply.starts_with("Noted.") and reply.ends_with(asks("kite can eat"))
    )
    expect say("cy", "look kite").ends_with("\n  Confirmed: kite has no teeth (3 for, 1 against).")
  })
}

test "an answer that races with its object's removal never lands on the next of that name" {
  with_server(() => {
    stock_with_kite()
    expect say("cy", "question kite") == asks("kite has teeth")
    lines = [("ann", "remove kite\nadd kite"), ("cy", "yes")]
    replies = simulate(only: [], () => tasks.map(lines, ((name, line)) => say(name, line)))
    expect replies[1] == no_question or replies[1].starts_with(noted_once("kite has teeth"))
    wait(1s)
    expect say("bo", "look kite").contains("Nothing is known.")
  })
}
