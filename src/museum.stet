// The museum's objects, and the facts about them.
import server/store
import ./clues { Clue, Trait, WordedClue }
import ./facts { Fact }
import ./refusal { Refusal }
import ./words { ObjectName, PlayerName }

const max_objects = 1_000
const max_objects_per_donor = 100
const max_facts_per_object = 300
const max_facts_per_object_and_witness = 100
const time_to_describe = 10m

pub data Exhibit { donor: PlayerName, added_at: Moment, first_revision: Int }

pub type Museum {
  pub readonly objects: store.Table<ObjectName, Exhibit> = store.Table(max_rows: max_objects),
  pub readonly facts: store.Table<(ObjectName, Trait), Fact> = store.Table(),
  pub readonly revision: Int = 0,  // goes up when an object or a confirmed fact comes or goes
}

pub Museum is store.Tables

pub fn Museum.new() -> Museum { Museum {} }

// ## Objects

// In alphabetical order.
pub fn Museum.object_names(self) -> List<ObjectName> { @objects.all().keys() }

pub fn Museum.add(edit self, name: ObjectName, donor: PlayerName, now: Moment) {
  if @objects.has(name) { fail Refusal.object_exists }
  if @objects.size() >= max_objects { fail Refusal.museum_full }
  donated = @objects.all().values().count(exhibit => exhibit.donor == donor)
  if donated >= max_objects_per_donor { fail Refusal.too_many_donations }
  @revision += 1
  @objects.insert(name, Exhibit { donor, added_at: now, first_revision: @revision })
}

// Whether the object has been here ever since that revision.
pub fn Museum.has_kept(self, name: ObjectName, since: Int) -> Bool {
  @objects.get(name) is some(exhibit) and exhibit.first_revision <= since
}

// An object that nobody describes might fit any riddle, so a typo or a prank would silence the
// sphinx for good if it couldn't be removed.
pub fn Museum.remove(edit self, name: ObjectName, player: PlayerName, now: Moment) {
  exhibit = @objects.get(name) else fail Refusal.no_such_object
  label = @facts_about(name)
  if label.any(((_, fact)) => fact.verdict() is not none) { fail Refusal.object_described }
  if player != exhibit.donor and now < exhibit.added_at + time_to_describe {
    fail Refusal.object_too_new
  }

  for (about, _) in label { @facts.remove((name, about)) }

  @objects.remove(name)
  @revision += 1
}

// ## Facts

pub spec fn Museum.confirmed(self, object: ObjectName, about: Trait) -> Bool? {
  if @facts.row((object, about)) is some(fact) { fact.confirmed() } else { none }
}

// Whether the object is confirmed to have the trait, or confirmed not to. It's none if unknown.
pub fn Museum.verdict(self, object: ObjectName, about: Trait) -> Bool? {
  claim result == @confirmed(object, about)

  (try @facts.get((object, about))).verdict()
}

pub fn Museum.facts_about(self, object: ObjectName) -> List<(Trait, Fact)> {
  if not @objects.has(object) { fail Refusal.no_such_object }
  @facts.all().under(object).map(row => (row.key().1, row.value()))
}

// Words a clue as the object's witnesses did.
pub fn Museum.word(self, object: ObjectName, clue: Clue) -> WordedClue {
  WordedClue { clue, article: @facts.get((object, clue.about))?.article }
}

// Replaces whatever the witness said before about this trait of the object. Returns the fact.
pub fn Museum.vouch(edit self, object: ObjectName, said: WordedClue, witness: PlayerName) -> Fact {
  if not @objects.has(object) { fail Refusal.no_such_object }
  var fact = @facts.get((object, said.clue.about)) else Fact()
  if fact.voices.is_empty() and @facts.count_under(object) >= max_facts_per_object {
    fail Refusal.too_many_facts
  }

  if not fact.voices.has(witness) {
    vouched = @facts_about(object).count(((_, other)) => other.voices.has(witness))
    if vouched >= max_facts_per_object_and_witness { fail Refusal.too_many_vouches }
  }

  fact.vouch(witness, said.clue.holds, said.article)
  @save_fact(object, said.clue.about, fact)
  fact
}

// Takes back what the witness said. Returns the fact.
pub fn Museum.retract(edit self, object: ObjectName, said: Clue, witness: PlayerName) -> Fact {
  var fact = @facts.get((object, said.about)) else fail Refusal.not_vouched
  if fact.voices.get(witness) != some(said.holds) { fail Refusal.not_vouched }
  fact.retract(witness)
  @save_fact(object, said.about, fact)
  fact
}

fn Museum.save_fact(edit self, object: ObjectName, about: Trait, fact: Fact) {
  if fact.verdict() != @verdict(object, about) { @revision += 1 }
  if fact.voices.is_empty() {
    @facts.remove((object, about))
  } else {
    @facts.put((object, about), fact)
  }
}
