// Objects that have yet to enter the museum.
import server/scenarios
import ./helpers {
  act, comb_is_right, comb_riddle, confirm, hear, join, needs_material, news_after_wait, restart,
  say, stock_museum, storeroom, with_server,
}

with scenarios

test "an object that nobody has described doesn't stop her riddles" {
  with_server(() => {
    stock_museum()
    expect act("ann", "add kite")
    expect news_after_wait("tia") == "* Riddle 1: {comb_riddle}"
  })
}

test "new objects are listed apart from the museum, and left out of the notebook's pairs" {
  with_server(() => {
    stock_museum()
    expect act("ann", "add rope") and act("ann", "add kite")
    expect say("bo", "museum")
      == "The museum holds 3 objects: comb, dog, spoon." + storeroom("kite, rope")
    expect say("bo", "notebook")
      == "Her notebook is empty: there are no objects that she confuses." + storeroom("kite, rope")
    expect say("bo", "add kite") == "! That's already in the storeroom."
    expect news_after_wait("tia") == "* Riddle 1: {comb_riddle}"
  })
}

test "add says whether a name is taken in the storeroom or in the museum" {
  with_server(() => {
    for name in ["ann", "bo"] { join(name) }
    expect act("ann", "add spoon")
    expect say("bo", "add The Spoon") == "! That's already in the storeroom."
    confirm(["spoon cannot eat"])
    expect say("bo", "add spoon") == "! The museum already has that."
    for name in ["ann", "bo"] { expect act(name, "retract spoon cannot eat") }
    expect say("bo", "add spoon") == "! The museum already has that."
  })
}

test "each page of the notebook ends with the storeroom" {
  with_server(() => {
    for name in ["ann", "bo"] { join(name) }
    for n in 0..8 { expect act("ann", "add thing {n}") }
    for n in 0..7 { confirm(["thing {n} is small"]) }
    for page in 1..=2 {
      expect say("ann", "notebook {page}").ends_with("just one of them?" + storeroom("thing 7"))
    }

    expect say("ann", "notebook 3") == "! Her notebook has no such page."
  })
}

test "what was in the storeroom when she asked uses no guess, even once it's in the museum" {
  with_server(() => {
    stock_museum()
    expect act("ann", "add rope") and act("ann", "add kite")
    _ = news_after_wait("tia")
    confirm(["kite has no teeth"])
    expect say("bo", "museum")
      == "The museum holds 4 objects: comb, dog, kite, spoon." + storeroom("rope")
    expect say("bo", "notebook") == """
      She cannot tell these apart (page 1 of 1):
        kite and spoon. She knows that spoon cannot eat. And kite?
      In the storeroom, until a fact is confirmed: rope.
      """
    for object in ["kite", "rope"] {
      expect say("tia", "answer {object}").starts_with("! That wasn't in the museum")
    }

    expect say("tia", "answer dog").ends_with("You have one more guess.")
    expect say("tia", "answer comb") == comb_is_right
  })
}

test "an object stays in the museum when its fact is unconfirmed, until it's removed" {
  with_server(() => {
    stock_museum()
    expect act("ann", "add kite")
    confirm(["kite has no teeth"])
    expect act("bo", "retract kite has no teeth")
    restart(["ann", "tia"])

    expect say("ann", "museum") == "The museum holds 4 objects: comb, dog, kite, spoon."
    notebook = say("ann", "notebook")
    expect notebook.lines()[1..].map(line => line.cut('.').0.trim())
      == ["comb and kite", "dog and kite", "kite and spoon"]
    expect news_after_wait("tia") == needs_material
    expect act("ann", "remove kite")
    expect hear("tia") == "* Riddle 1: {comb_riddle}"
  })
}

test "the storeroom doesn't count toward the two objects that a riddle needs" {
  with_server(() => {
    for name in ["ann", "bo", "tia"] { join(name) }
    for object in ["comb", "dog", "kite"] { expect act("ann", "add {object}") }
    expect say("ann", "museum")
      == "The museum is empty. To stock it, type: add OBJECT" + storeroom("comb, dog, kite")

    confirm(["dog can eat"])
    expect news_after_wait("tia") == needs_material
    confirm(["comb cannot eat"])
    expect hear("tia")[..] is "* Riddle 1: I can eat. What am I?"
      | "* Riddle 1: I cannot eat. What am I?"
  })
}

test "a retraction that confirms a fact brings its object into the museum" {
  with_server(() => {
    for name in ["ann", "bo", "cy"] { join(name) }
    expect act("ann", "add kite") and act("cy", "vouch kite cannot fly")
    confirm(["kite can fly"])
    expect say("ann", "museum").ends_with(storeroom("kite"))
    expect act("cy", "retract kite cannot fly")
    expect say("ann", "museum") == "The museum holds 1 object: kite."
  })
}
