// The objects in the museum and in its storeroom, and the facts about them.
import server/store
import ./clues { Clue, Trait, WordedClue }
import ./facts { Fact }
import ./refusal { Refusal }
import ./words { ObjectName, PlayerName }

const max_objects = 1_000
const max_objects_per_donor = 100
const max_facts_per_object = 300
const max_facts_per_object_and_witness = 100
const time_to_describe = 10m

pub data Exhibit {
  donor: PlayerName,
  added_at: Moment,
  first_revision: Int?,  // at which it entered the museum, or none while it's in the storeroom
  number: Int = 0,       // tells it from an earlier object of the same name
}

// The inventory has every object, whether it's on show or in the storeroom. To players, and in
// comments, "in the museum" means on show.
pub type Museum {
  pub readonly inventory: store.Table<ObjectName, Exhibit> = store.Table(max_rows: max_objects),
  pub readonly facts: store.Table<(ObjectName, Trait), Fact> = store.Table(),
  pub readonly revision: Int = 0,     // goes up when the material for riddles changes
  pub readonly last_number: Int = 0,  // of the last object that was added
}

pub Museum is store.Tables { inventory as "objects" }

pub fn Museum.new() -> Museum { Museum {} }

// ## Revisions

pub spec fn Museum.has_same_verdicts(self, other: Museum) -> Bool {
  every name: ObjectName, about: Trait { @confirmed(name, about) == other.confirmed(name, about) }
}

// The same objects on show and the same confirmed facts, which is all that riddles are made of.
pub spec fn Museum.has_same_material(self, other: Museum) -> Bool {
  @has_same_verdicts(other)
    and every name: ObjectName { @is_on_show(name) == other.is_on_show(name) }
}

// A stumped sphinx sleeps until the revision changes, and mustn't be woken for nothing.
spec fn Museum.is_revised_from(self, before: Museum) -> Bool {
  if @has_same_material(before) {
    @revision == before.revision
  } else {
    @revision > before.revision
  }
}

// A rule for every saved change. The revision never falls, and it rises if an object enters or
// leaves the museum, or a confirmed fact comes or goes. An object that enters is dated by a
// revision that no earlier riddle has.
pub fn has_right_revision(before: Museum, after: Museum) -> Bool {
  has_risen = after.revision > before.revision
  after.revision >= before.revision
    and after.facts.all_changes(
      before.facts,
      (_, was, became) => has_risen or was?.verdict() == became?.verdict(),
    )
    and after.inventory.all_changes(before.inventory, (_, was, became) => {
      if became?.first_revision is some(first) {
        before.revision < first <= after.revision
      } else {
        has_risen or was?.first_revision is none
      }
    })
}

// ## Objects

// Whether the object is in the museum itself, and not in the storeroom.
pub spec fn Museum.is_on_show(self, name: ObjectName) -> Bool {
  @inventory.row(name)?.first_revision is not none
}

pub fn Museum.shows(self, name: ObjectName) -> Bool {
  claim result == @is_on_show(name)

  @inventory.get(name)?.first_revision is not none
}

// In alphabetical order.
pub fn Museum.names_on_show(self) -> List<ObjectName> {
  @inventory.all().keys().filter(name => @shows(name))
}

// In alphabetical order.
pub fn Museum.names_in_storeroom(self) -> List<ObjectName> {
  @inventory.all().keys().filter(name => not @shows(name))
}

// A rule for every saved change. An object is on show once a fact about it is confirmed, and stays
// so until it's removed with all of its facts.
pub fn shows_all_described(before: Museum, after: Museum) -> Bool {
  after.facts.all_changes(
    before.facts,
    (key, was, became) => after.shows(key.0)
      or became?.verdict() is none
      or became?.verdict() == was?.verdict(),
  )
    and after.inventory.all_changes(before.inventory, (name, _, became) => {
      after.shows(name)
        or not before.shows(name)
        or (became is none and after.facts.count_under(name) == 0)
    })
}

// Puts a new object in the storeroom.
pub fn Museum.add(edit self, name: ObjectName, donor: PlayerName, clock_time: Moment) {
  claim @has_same_material(old self) and @is_revised_from(old self)
  claim has_right_revision(old self, self)

  // No riddle counts it as a choice.
  claim if succeeds { @inventory.row(name) is not none and not @is_on_show(name) }

  // A taken name is refused with where its object really is, and no other name is called taken.
  spec is_shown = (old self).is_on_show(name)
  spec is_stored = old @inventory.row(name) is not none and not is_shown
  claim if is_shown { fails Refusal.object_exists } else { never fails Refusal.object_exists }
  claim if is_stored { fails Refusal.object_stored } else { never fails Refusal.object_stored }

  if @shows(name) { fail Refusal.object_exists }
  if @inventory.has(name) { fail Refusal.object_stored }
  if @inventory.size() >= max_objects { fail Refusal.museum_full }
  donated = @inventory.all().values().count(exhibit => exhibit.donor == donor)
  if donated >= max_objects_per_donor { fail Refusal.too_many_donations }
  @last_number += 1
  @inventory.insert(name, Exhibit {
    donor,
    added_at: clock_time,
    first_revision: none,
    number: @last_number,
  })
}

// Whether the object has been on show or in the storeroom ever since `last_number` was that.
pub fn Museum.is_in_inventory_since(self, name: ObjectName, last_number: Int) -> Bool {
  @inventory.get(name)?.number is some(number) and number <= last_number
}

// Whether the object has been on show ever since that revision.
pub fn Museum.is_on_show_since(self, name: ObjectName, revision: Int) -> Bool {
  @inventory.get(name)?.first_revision is some(first) and first <= revision
}

// An object on show that has lost its confirmed facts might fit any riddle, so it would silence the
// sphinx for good if it couldn't be removed.
pub fn Museum.remove(edit self, name: ObjectName, player: PlayerName, clock_time: Moment) {
  claim @is_revised_from(old self)
  claim has_right_revision(old self, self)

  // Its unconfirmed facts go with it, so a later object of that name doesn't inherit them.
  claim if succeeds {
    every object: ObjectName, about: Trait {
      identical(
        @facts.row((object, about)),
        if object == name { none } else { old @facts.row((object, about)) },
      )
    }
  }

  claim every object: ObjectName, about: Trait {
    @confirmed(object, about) == (old self).confirmed(object, about)
  }

  claim if succeeds {
    @inventory.differs_only_at(old @inventory, name)
      and @inventory.row(name) is none
      and @facts.count_in(:under(name)) == 0
  } else {
    identical(self, old self)
  }

  // It goes exactly when no fact about it is confirmed, with this player's voice or without, and
  // it's theirs or the clock is ten minutes or more from when it was added, either way.
  spec is_blank = every about: Trait {
    if old @facts.row((name, about)) is some(fact) {
      fact.confirmed() is none and not fact.stands_without(player)
    }
  }

  claim succeeds
    == (is_blank
      and old @inventory.row(name) is some(given)
      and (given.donor == player
        or clock_time - given.added_at >= 10m
        or given.added_at - clock_time >= 10m))

  exhibit = @inventory.get(name) else fail Refusal.no_such_object
  label = @facts_about(name)
  if label.any(((_, fact)) => fact.verdict() is not none) { fail Refusal.object_described }

  // One voice can unsettle a fact, but mustn't be enough to erase it.
  if label.any(((_, fact)) => fact.verdict_without(player) is not none) {
    fail Refusal.others_agree
  }

  if player != exhibit.donor and (clock_time - exhibit.added_at).abs() < time_to_describe {
    fail Refusal.object_too_new
  }

  _ = @facts.remove_range(:under(name))
  @inventory.remove(name)
  if exhibit.first_revision is not none { @revision += 1 }
}

// ## Facts

pub spec fn Museum.confirmed(self, object: ObjectName, about: Trait) -> Bool? {
  if @facts.row((object, about)) is some(fact) { fact.confirmed() } else { none }
}

// What this witness says of the trait, or none if they haven't spoken.
pub spec fn Museum.voice(self, object: ObjectName, about: Trait, witness: PlayerName) -> Bool? {
  if @facts.row((object, about)) is some(fact) { fact.voices.get(witness) } else { none }
}

// The witness now says `said` of this fact, and no other voice on any fact differs from `before`.
pub spec fn Museum.has_one_new_voice(
  self,
  before: Museum,
  object: ObjectName,
  about: Trait,
  witness: PlayerName,
  said: Bool?,
) -> Bool {
  @facts.differs_only_at(before.facts, (object, about)) and every player: PlayerName {
    @voice(object, about, player)
      == if player == witness { said } else { before.voice(object, about, player) }
  }
}

// No object differs from `before`, except that this one has left the storeroom if this fact has
// just been confirmed.
spec fn Museum.admits_on_confirming(
  self,
  before: Museum,
  object: ObjectName,
  about: Trait,
) -> Bool {
  verdict = @confirmed(object, about)
  if before.is_on_show(object) or verdict is none or verdict == before.confirmed(object, about) {
    identical(@inventory, before.inventory)
  } else {
    @inventory.differs_only_at(before.inventory, object)
      and before.inventory.row(object) is some(stored)
      and @inventory.row(object) == some(Exhibit { ..stored, first_revision: @revision })
  }
}

// Whether the object is confirmed to have the trait, or confirmed not to. It's none if unknown.
pub fn Museum.verdict(self, object: ObjectName, about: Trait) -> Bool? {
  claim result == @confirmed(object, about)

  (try @facts.get((object, about))).verdict()
}

pub fn Museum.facts_about(self, object: ObjectName) -> List<(Trait, Fact)> {
  claim succeeds == (@inventory.row(object) is not none)
  claim if succeeds { result.size == @facts.count_in(:under(object)) }
  claim if succeeds {
    every (about, fact) in result { identical(@facts.row((object, about)), some(fact)) }
  }

  claim if succeeds {
    every about: Trait {
      @facts.row((object, about)) is none or result.any(it => it.0 == about)
    }
  }

  if not @inventory.has(object) { fail Refusal.no_such_object }

  // The facts are moved, since `map` would copy each a second time.
  rows = @facts.all().under(object).to_list()
  spec pairs = rows.map(((key, fact)) => (key.1, fact))
  var label = List<(Trait, Fact)>()
  for at, ((_, about), fact) in take rows {
    invariant identical(label[..], pairs[..at])

    label.push((about, fact))
  }

  label
}

pub spec fn Museum.worded(self, object: ObjectName, clue: Clue) -> WordedClue {
  WordedClue { clue, article: @facts.row((object, clue.about))?.article }
}

// Words a clue as the object's witnesses did.
pub fn Museum.word(self, object: ObjectName, clue: Clue) -> WordedClue {
  claim result == @worded(object, clue)

  WordedClue { clue, article: @facts.get((object, clue.about))?.article }
}

// Whether the object's label has no room for a fact that nobody has spoken of.
pub fn Museum.is_at_fact_limit(self, object: ObjectName) -> Bool {
  @facts.count_under(object) >= max_facts_per_object
}

// Whether the witness has a voice on as many of the object's facts as one player may.
pub fn Museum.is_at_witness_limit(self, object: ObjectName, witness: PlayerName) -> Bool {
  vouched = @facts.all().under(object).values().count(fact => fact.voices.has(witness))
  vouched >= max_facts_per_object_and_witness
}

// Replaces whatever the witness said before about this trait of the object. Returns the fact.
pub fn Museum.vouch(edit self, object: ObjectName, said: WordedClue, witness: PlayerName) -> Fact {
  claim @is_revised_from(old self)
  claim has_right_revision(old self, self)
  claim if succeeds {
    @has_one_new_voice(old self, object, said.clue.about, witness, said.clue.holds)
  } else {
    identical(self, old self)
  }

  claim @admits_on_confirming(old self, object, said.clue.about)

  claim every other: PlayerName {
    if other != witness and @voice(object, said.clue.about, other) == true {
      @worded(object, said.clue) == (old self).worded(object, said.clue)
    }
  }

  // Only an unknown object or a crowded label is a reason to refuse.
  claim if @inventory.row(object) is none {
    fails
  } else if old @facts.count_in(:under(object)) < 100 {
    succeeds
  }

  if not @inventory.has(object) { fail Refusal.no_such_object }
  var fact = @facts.get((object, said.clue.about)) else Fact()
  if fact.voices.is_empty() and @is_at_fact_limit(object) { fail Refusal.too_many_facts }
  if not fact.voices.has(witness) and @is_at_witness_limit(object, witness) {
    fail Refusal.too_many_vouches
  }

  fact.vouch(witness, said.clue.holds, said.article)
  @save_fact(object, said.clue.about, fact)
  fact
}

pub fn Museum.has_vouched(self, object: ObjectName, said: Clue, witness: PlayerName) -> Bool {
  @facts.get((object, said.about)) is some(fact) and fact.voices.get(witness) == said.holds
}

// Takes back what the witness said. Returns the fact.
pub fn Museum.retract(edit self, object: ObjectName, said: Clue, witness: PlayerName) -> Fact {
  claim @is_revised_from(old self)
  claim has_right_revision(old self, self)
  claim succeeds == ((old self).voice(object, said.about, witness) == said.holds)
  claim if succeeds {
    @has_one_new_voice(old self, object, said.about, witness, none)
  } else {
    identical(self, old self)
  }

  claim @admits_on_confirming(old self, object, said.about)

  var fact = @facts.get((object, said.about)) else fail Refusal.not_vouched
  if fact.voices.get(witness) != some(said.holds) { fail Refusal.not_vouched }
  fact.retract(witness)
  @save_fact(object, said.about, fact)
  fact
}

fn Museum.save_fact(edit self, object: ObjectName, about: Trait, fact: Fact) {
  verdict = fact.verdict()
  if verdict != @verdict(object, about) {
    @revision += 1
    if verdict is not none and not @shows(object) { @admit(object) }
  }

  if fact.voices.is_empty() {
    @facts.remove((object, about))
  } else {
    @facts.put((object, about), fact)
  }
}

// Moves an object from the storeroom into the museum.
fn Museum.admit(edit self, name: ObjectName) {
  stored = @inventory.get(name) else panic("a fact is about an object")
  @inventory.put(name, Exhibit { ..stored, first_revision: @revision })
}
