// Giving objects, vouching for facts, and the notebook.
import tasks
import server/scenarios { wait, write_bytes }
import ./helpers {
  act, confirm, consult, join, noted_once, restart, say, stock_museum, with_server,
}

with scenarios

test "players share one museum" {
  with_server(() => {
    join("ann")
    join("bo")
    expect say("ann", "museum").starts_with("The museum is empty.")
    expect say("ann", "add A Tin  Can").starts_with("Added tin can to the storeroom.")
    expect say("bo", "add tin can") == "! That's already in the storeroom."
    expect say("bo", "add comb")
      == "Added comb to the storeroom. It enters the museum when a fact about it is confirmed."
    confirm(["comb has teeth", "tin can has a lid"])
    expect say("bo", "add tin can") == "! The museum already has that."
    expect say("ann", "museum") == "The museum holds 2 objects: comb, tin can."
  })
}

test "a player's mistakes don't close the connection" {
  with_server(() => {
    join("ann")
    expect say("ann", "dance") == "! She doesn't follow you. Type: help"
    for line in ["look yeti", "remove yeti", "retract yeti has fur"] {
      expect say("ann", line).starts_with("! The museum has no such object.")
    }

    expect say("ann", "add").starts_with("! Name an object")
    expect say("ann", "add {"x".repeat(1_000)}") == "! That line is too long."
    expect say("ann", "\nhelp").contains("add OBJECT")
    reply = write_bytes("ann", "quit\n", 1s)
    expect reply.bytes() == "Farewell.\n" and reply.is_closed()
  })
}

test "a fact is confirmed only while two more players are for it than against it" {
  with_server(() => {
    for name in ["ann", "bo", "cy"] { join(name) }
    _ = say("ann", "add dog")
    for _ in 0..2 {
      expect say("ann", "vouch dog has a tail")
        == "Noted. Unconfirmed: dog has a tail (1 for, 0 against, needs 1 more)."
    }

    expect say("bo", "vouch dog has tail") == "Noted. Confirmed: dog has a tail (2 for, 0 against)."
    expect say("cy", "vouch dog has no tail")
      == "Noted. Unconfirmed: dog has a tail (2 for, 1 against, needs 1 more)."
    expect say("bo", "retract dog has no tail") == "! You haven't vouched for that."
    expect say("bo", "retract dog has a tail")
      == "Retracted. Unconfirmed: dog has a tail (1 for, 1 against, needs 2 more)."
    expect say("ann", "vouch dog has no tail")
      == "Noted. Confirmed: dog has no tail (2 for, 0 against)."

    _ = say("ann", "vouch dog can eat")
    expect say("cy", "look dog") == """
      dog, given by ann
        Confirmed: dog has no tail (2 for, 0 against).
        Unconfirmed: dog can eat (1 for, 0 against, needs 1 more).
      """
  })
}

test "a later witness can't reword what others vouched for" {
  with_server(() => {
    for name in ["ann", "bo", "eve"] { join(name) }
    _ = say("ann", "add desert")
    confirm(["desert has little water"])
    for verb in ["vouch", "retract"] {
      expect act("eve", "{verb} desert has a little water")
      expect say("ann", "look desert").contains("Confirmed: desert has little water")
    }
  })
}

test "a fact's wording can be corrected once nobody else affirms it" {
  with_server(() => {
    for name in ["ann", "bo"] { join(name) }
    expect act("ann", "add dog") and act("ann", "vouch dog has an tail")
    expect say("ann", "vouch dog has the tail").contains("dog has the tail")
    expect act("ann", "vouch dog has no tail")
    expect say("bo", "vouch dog has a tail").contains("dog has a tail")
  })
}

test "witnesses who speak at once each keep their own voice" {
  with_server(() => {
    for name in ["ann", "bo", "cy", "di"] { join(name) }
    expect act("ann", "add dog")
      and act("ann", "vouch dog can eat")
      and act("bo", "vouch dog cannot eat")
    lines = [
      ("ann", "retract dog can eat"),
      ("bo", "vouch dog can eat"),
      ("cy", "vouch dog can eat"),
      ("di", "vouch dog can eat"),
    ]
    accepted = simulate(only: [], () => tasks.map(lines, ((name, line)) => act(name, line)))
    expect accepted.all(it => it)
    expect say("ann", "look dog").ends_with("\n  Confirmed: dog can eat (3 for, 0 against).")
  })
}

test "a name or a fact may have a verb in it" {
  with_server(() => {
    join("ann")
    for object in ["tin", "tin can", "knife"] { _ = say("ann", "add {object}") }
    for statement in ["tin can has a lid", "tin can melt", "knife has a can opener"] {
      expect say("ann", "vouch {statement}").starts_with("Noted.")
    }

    expect say("ann", "look tin can").contains("has a lid")
    expect say("ann", "look tin").contains("can melt")
      and not say("ann", "look tin").contains("lid")
    expect say("ann", "vouch tin melts").starts_with("! Say that an object has")
    expect say("ann", "vouch fork has tines").starts_with("! The museum has no such object.")
  })
}

test "a fact can be retracted after an object with a longer name is added" {
  with_server(() => {
    join("ann")
    expect act("ann", "add trash") and act("ann", "vouch trash can has a lid")
    expect act("ann", "add trash can") and act("ann", "vouch trash can has a lid")
    for object in ["trash can", "trash"] {
      expect say("ann", "retract trash can has a lid") == "Retracted."
      expect say("ann", "look {object}").contains("Nothing is known.")
    }
  })
}

test "an object with no confirmed facts can be removed by its donor, and later by anyone" {
  with_server(() => {
    join("ann")
    join("bo")
    for object in ["cmob", "comb", "prank"] { _ = say("ann", "add {object}") }
    for name in ["ann", "bo"] { _ = say(name, "vouch comb has teeth") }
    _ = say("ann", "vouch prank is funny")
    expect say("ann", "remove cmob") == "Removed cmob."
    expect say("ann", "remove comb") == "! An object stays while it has a confirmed fact."

    wait(9m)
    expect say("bo", "remove prank").starts_with("! Only its donor")
    wait(1m)
    expect say("bo", "remove prank") == "Removed prank."
    expect say("bo", "museum") == "The museum holds 1 object: comb."

    _ = say("bo", "add prank")
    expect say("bo", "look prank").contains("Nothing is known.")
  })
}

test "\"does not have any wings\" is a denial of wings" {
  with_server(() => {
    stock_museum()
    expect say("ann", "vouch comb does not have any wings") == noted_once("comb has no wings")
    expect say("bo", "vouch comb has no wings")
      == "Noted. Confirmed: comb has no wings (2 for, 0 against)."
    expect say("ann", "retract comb doesn't have any wings")
      == "Retracted. Unconfirmed: comb has no wings (1 for, 0 against, needs 1 more)."

    refusal = say("ann", "vouch comb does not have")
    expect refusal.starts_with("! Say that")
      and say("ann", "vouch comb does not have any") == refusal
    expect say("ann", "vouch comb is any color") == noted_once("comb is any color")
  })
}

// An earlier build saved "does not have any wings" as this.
test "a fact that was saved as \"has no any wings\" can be vouched for and retracted in those words" {
  with_server(() => {
    for name in ["ann", "bo"] { join(name) }
    expect act("ann", "add comb") and act("ann", "vouch comb has no any wings")
    restart(["ann", "bo"])
    expect say("ann", "look comb").contains("Unconfirmed: comb has no any wings (1 for")
    expect say("bo", "vouch comb has no any wings").starts_with("Noted. Confirmed:")
    expect act("bo", "retract comb has no any wings")
    expect say("ann", "retract comb has no any wings") == "Retracted."
  })
}

test "a curly apostrophe is read as a plain one, except in a password" {
  with_server(() => {
    expect consult("ann", "join ann sand’s and stone").starts_with("Welcome, ann.")
    expect act("ann", "add dog")
    expect say("ann", "vouch dog can’t fly") == noted_once("dog cannot fly")
    expect say("ann", "add cat’s eye")
      == "Added cat's eye to the storeroom. It enters the museum when a fact about it is confirmed."
    expect say("ann", "vouch cat’s eye doesn’t have any legs")
      == noted_once("cat's eye has no legs")
    expect act("ann", "look cat's eye")
      and say("ann", "look cat’s eye") == say("ann", "look cat's eye")
    expect say("ann", "add café").starts_with("! Name an object")

    expect consult("plain", "login ann sand's and stone") == "! That name and password don't match."
    expect consult("curly", "login ann sand’s and stone").starts_with("Welcome, ann.")
  })
}

test "one player can't dispute what others confirmed, and then remove the object" {
  with_server(() => {
    for name in ["ann", "bo", "eve"] { join(name) }
    _ = say("ann", "add comb")
    confirm(["comb has teeth"])
    wait(10m)

    expect act("eve", "vouch comb has no teeth")
    expect say("eve", "remove comb").starts_with("! Other players agree")
    expect say("ann", "look comb").contains("comb has teeth (2 for, 1 against")

    // A prank that has two witnesses can still be cleared out, by two players.
    join("cy")
    expect say("cy", "remove comb") == "Removed comb."
  })
}

test "the notebook lists two objects until a confirmed fact sets them apart" {
  with_server(() => {
    join("ann")
    join("bo")
    for object in ["comb", "dog"] { _ = say("ann", "add {object}") }
    confirm(["comb has teeth", "dog has teeth"])
    expect say("ann", "notebook").ends_with("comb and dog. What is true of just one of them?")

    confirm(["dog has a tail"])
    _ = say("ann", "vouch comb has no tail")
    expect say("ann", "notebook") == """
      She cannot tell these apart (page 1 of 1):
        comb and dog. She knows that dog has a tail. And comb?
      """
    expect say("ann", "notebook two") == "! Her notebook has no such page."

    _ = say("bo", "vouch comb has no tail")
    expect say("ann", "notebook").starts_with("Her notebook is empty")
  })
}

test "look lists the confirmed facts first, and each group in the order is, can, has" {
  with_server(() => {
    stock_museum()
    for fact in ["has a handle", "cannot fly", "is small"] {
      expect act("ann", "vouch comb {fact}")
    }

    expect say("ann", "look comb") == """
      comb, given by ann
        Confirmed: comb cannot eat (2 for, 0 against).
        Confirmed: comb has teeth (2 for, 0 against).
        Unconfirmed: comb is small (1 for, 0 against, needs 1 more).
        Unconfirmed: comb cannot fly (1 for, 0 against, needs 1 more).
        Unconfirmed: comb has a handle (1 for, 0 against, needs 1 more).
      """
  })
}

test "an empty notebook says so at any page number" {
  with_server(() => {
    stock_museum()
    for page in [2, 0] {
      expect say("ann", "notebook {page}")
        == "Her notebook is empty: there are no objects that she confuses."
    }

    expect say("ann", "notebook two") == "! Her notebook has no such page."
  })
}
