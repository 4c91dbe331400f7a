import ./worlds

const now = Moment.epoch()

test "one donor can't fill the museum, though many can" {
  var museum = Museum()
  for n in 0..50 { museum.add("thing {n}", "donor-0", now) }
  for n in 50..100 { worlds.add_on_show(edit museum, "thing {n}", "donor-0") }
  expect museum.add("comb", "donor-0", now) fails :too_many_donations

  for n in 100..1_000 { museum.add("thing {n}", "donor-{n / 100}", now) }
  expect museum.add("comb", "ann", now) fails :museum_full
}

fn has(phrase: Str) -> WordedClue {
  WordedClue { clue: Clue { about: "have {phrase}", holds: true } }
}

test "one witness can't fill an object's label, and a full label can still be confirmed" {
  var museum = Museum()
  museum.add("comb", "ann", now)
  for n in 0..100 { _ = museum.vouch("comb", has("part {n}"), "witness-0") }
  expect museum.vouch("comb", has("teeth"), "witness-0") fails :too_many_vouches
  expect museum.vouch("comb", has("part 0"), "witness-0") succeeds

  for n in 100..300 {
    _ = museum.vouch("comb", has("part {n}"), "witness-{n / 100}")
  }

  expect museum.vouch("comb", has("teeth"), "ann") fails :too_many_facts
  expect museum.vouch("comb", has("part 0"), "ann").verdict() == true

  _ = museum.retract("comb", has("part 1").clue, "witness-0")
  expect museum.vouch("comb", has("teeth"), "ann") succeeds
}

// The comb is confirmed to have teeth, and one witness says that it has a handle. The saw is on
// show with no facts, and the dog is in the storeroom.
fn small_museum() -> Museum {
  var museum = Museum()
  for object in ["comb", "dog"] { museum.add(object, "ann", now) }
  worlds.add_on_show(edit museum, "saw", "ann")
  for witness in ["ann", "bo"] { _ = museum.vouch("comb", has("teeth"), witness) }
  _ = museum.vouch("comb", has("handle"), "ann")
  museum
}

test "an object isn't taken for an earlier one with the same name, donor and time" {
  var museum = small_museum()
  since = museum.last_number
  for witness in ["ann", "bo"] { _ = museum.vouch("dog", has("teeth"), witness) }
  museum.remove("saw", "ann", now)
  expect not museum.is_in_inventory_since("saw", since)

  museum.add("saw", "ann", now)
  expect museum.is_in_inventory_since("comb", since) and museum.is_in_inventory_since("dog", since)
  expect not museum.is_in_inventory_since("saw", since)
    and museum.is_in_inventory_since("saw", museum.last_number)
}

test "material can't come or go without a new revision" {
  before = small_museum()
  var after = copy before
  match each(0..5) {
    0 => for witness in ["ann", "bo"] { _ = after.vouch("dog", has("teeth"), witness) }
    1 => after.remove("saw", "ann", now)
    2 => _ = after.vouch("comb", has("handle"), "bo")
    3 => _ = after.retract("comb", has("teeth").clue, "bo")
    else => after.facts.remove(("comb", "have teeth"))
  }

  after.revision = before.revision + 1
  expect has_right_revision(before, after)
  after.revision = before.revision
  expect not has_right_revision(before, after)
}

test "a voice that settles nothing needs no new revision, but the revision can't fall" {
  before = small_museum()
  var after = copy before
  _ = after.vouch("comb", has("teeth"), "cy")
  expect after.revision == before.revision and has_right_revision(before, after)
  after.revision -= 1
  expect not has_right_revision(before, after)
}

test "a new object can't be dated before it came, or after" {
  before = small_museum()
  var after = copy before
  after.revision += 1
  first_revision = before.revision + each(0, 2)
  after.inventory.put(each("dog", "kite"), Exhibit { donor: "ann", added_at: now, first_revision })
  expect not has_right_revision(before, after)
}

test "nothing with a confirmed fact can be outside the museum, and nothing goes back into storage" {
  before = small_museum()
  var after = copy before
  stored = Exhibit { donor: "ann", added_at: now, first_revision: none }
  confirmed = before.facts.get(("comb", "have teeth")) else panic("the comb has teeth")
  match each(0..3) {
    0 => after.facts.put((each("dog", "yeti"), "have teeth"), confirmed)
    1 => after.inventory.put(each("comb", "saw"), stored)
    else => after.inventory.remove("comb")
  }

  expect not shows_all_described(before, after)
}
