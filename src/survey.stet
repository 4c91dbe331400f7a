// What one player knows, arranged for choosing a question. They know what's confirmed, and also
// their own voice on a fact that isn't. Objects go by their positions.
import bitset { BitSet }
import ./clues { Trait }
import ./facts { Fact }
import ./museum { Museum }
import ./words { ObjectName, PlayerName }

// The traits that a player has skipped, for each object.
pub type Skips = Map<ObjectName, Set<Trait>>

// How each object stands on one trait.
pub data Topic {
  having: BitSet = BitSet(),     // known to have it
  lacking: BitSet = BitSet(),    // known not to
  unsettled: BitSet = BitSet(),  // known neither way
  one_short: BitSet = BitSet(),  // the unsettled ones that one more voice could settle
  skipped: BitSet = BitSet(),
}

pub type Survey {
  pub readonly names: List<ObjectName>,  // of the museum and the storeroom, in alphabetical order
  pub readonly topics: Map<Trait, Topic>,
  open_to_voices: BitSet,     // she may ask what others have said of these
  open_to_new_facts: BitSet,  // and of these, also what nobody has
}

// If an object is `named`, she may ask about no other.
pub fn Survey.new(museum: Museum, player: PlayerName, named: ObjectName?, skips: Skips) -> Survey {
  claim every name: ObjectName {
    result.names.has(name) == (museum.inventory.row(name) is not none)
  }

  claim every object: Int, about: Trait {
    result.offers(object, about)
      == (0 <= object < result.names.size
        and may_ask(museum, player, named, skips, result.names[object], about))
  }

  names = museum.inventory.all().keys()
  var topics = Map<Trait, Topic>(), open_to_voices = BitSet(), open_to_new_facts = BitSet()
  for object, name in names {
    invariant every i: Int, about: Trait, mark: Mark {
      is_marked(topics, i, about, mark)
        == (0 <= i < object and earns(museum, player, skips, names[i], about, mark))
    }

    invariant every i: Int {
      open_to_voices.has(i) == (0 <= i < object and is_open(museum, player, named, names[i]))
        and open_to_new_facts.has(i)
          == (open_to_voices.has(i) and takes_new_facts(museum, named, names[i]))
    }

    add_facts(edit topics, museum, player, object, name)
    if skips.get(name) is some(traits) { add_skips(edit topics, object, traits) }
    if (named is none or named == name) and not museum.is_at_witness_limit(name, player) {
      open_to_voices.add(object)
      if (named == name or museum.shows(name)) and not museum.is_at_fact_limit(name) {
        open_to_new_facts.add(object)
      }
    }
  }

  // What's known of an object is recorded at its position.
  prove every name: ObjectName, about: Trait {
    if museum.inventory.row(name) is not none and is_known(museum, player, name, about) {
      names.find(name) is some(i) and is_marked(topics, i, about, :known)
    }
  }

  Survey { names, topics, open_to_voices, open_to_new_facts }
}

fn add_facts(
  edit topics: Map<Trait, Topic>,
  museum: Museum,
  player: PlayerName,
  object: Size,
  name: ObjectName,
) {
  claim every i: Int, about: Trait, mark: Mark {
    is_marked(topics, i, about, mark)
      == (is_marked(old topics, i, about, mark)
        or (i == object
          and museum.facts.row((name, about)) is some(fact)
          and mark_of(fact, player) == mark))
  }

  for row in museum.facts.all().under(name) {
    invariant every i: Int, about: Trait, mark: Mark {
      is_marked(topics, i, about, mark)
        == (is_marked(old topics, i, about, mark)
          or (i == object
            and museum.facts.row((name, about)) is some(fact)
            and mark_of(fact, player) == mark
            and _rest.rows_left().get((name, about)) is none))
    }

    add_fact(edit topics, object, row.key().1, row.value(), player)
  }
}

fn add_fact(
  edit topics: Map<Trait, Topic>,
  object: Size,
  about: Trait,
  fact: Fact,
  player: PlayerName,
) {
  claim every i: Int, other: Trait, mark: Mark {
    is_marked(topics, i, other, mark)
      == (is_marked(old topics, i, other, mark)
        or (i == object and other == about and mark_of(fact, player) == mark))
  }

  edit topic = topics.get_or_insert(about, Topic {})
  match fact.verdict() else fact.voices.get(player) {
    some(true) => topic.having.add(object)
    some(false) => topic.lacking.add(object)
    none => {
      topic.unsettled.add(object)
      if fact.is_one_voice_short() { topic.one_short.add(object) }
    }
  }
}

fn add_skips(edit topics: Map<Trait, Topic>, object: Size, traits: Set<Trait>) {
  claim every i: Int, about: Trait, mark: Mark {
    is_marked(topics, i, about, mark)
      == (is_marked(old topics, i, about, mark)
        or (i == object and traits.has(about) and mark is :skipped))
  }

  for skipped in traits {
    invariant every i: Int, about: Trait, mark: Mark {
      is_marked(topics, i, about, mark)
        == (is_marked(old topics, i, about, mark)
          or (i == object and traits.has(about) and not _rest.has(about) and mark is :skipped))
    }

    topics.get_or_insert(skipped, Topic {}).skipped.add(object)
  }
}

// The objects of which she may ask this topic.
pub fn Survey.askable(self, topic: Topic) -> BitSet {
  claim every object: Int { result.has(object) == @offers_topic(object, topic) }

  var objects = copy topic.unsettled
  objects.retain_all(@open_to_voices)
  if not topic.having.is_empty() or not topic.lacking.is_empty() {
    objects.add_all(@open_to_new_facts)
    objects.remove_all(topic.having)
    objects.remove_all(topic.lacking)
  }

  objects.remove_all(topic.skipped)
  objects
}

// For each object, the others that nothing the player knows tells from it.
pub fn Survey.lookalikes(self) -> List<BitSet> {
  var lookalikes =
    List.filled_by(@names.size, object => BitSet.of([object]).complement(@names.size))
  for _, topic in @topics {
    for object in topic.having.iter() { lookalikes[object].remove_all(topic.lacking) }
    for object in topic.lacking.iter() { lookalikes[object].remove_all(topic.having) }
  }

  lookalikes
}

// ## What she may ask

// The rule, as NOTES.md gives it. A fact has a row for as long as someone has a voice on it.
pub spec fn may_ask(
  museum: Museum,
  player: PlayerName,
  named: ObjectName?,
  skips: Skips,
  object: ObjectName,
  about: Trait,
) -> Bool {
  is_open(museum, player, named, object)
    and not is_known(museum, player, object, about)
    and not is_skipped(skips, object, about)
    and (museum.facts.row((object, about)) is not none
      or (takes_new_facts(museum, named, object) and any other: ObjectName {
        museum.inventory.row(other) is not none and is_known(museum, player, other, about)
      }))
}

spec fn is_known(museum: Museum, player: PlayerName, object: ObjectName, about: Trait) -> Bool {
  museum.confirmed(object, about) is not none or museum.voice(object, about, player) is not none
}

spec fn is_skipped(skips: Skips, object: ObjectName, about: Trait) -> Bool {
  skips.get(object) is some(traits) and traits.has(about)
}

spec fn is_open(
  museum: Museum,
  player: PlayerName,
  named: ObjectName?,
  object: ObjectName,
) -> Bool {
  museum.inventory.row(object) is not none
    and (named is none or named == object)
    and not museum.is_at_witness_limit(object, player)
}

spec fn takes_new_facts(museum: Museum, named: ObjectName?, object: ObjectName) -> Bool {
  (museum.is_on_show(object) or named == object) and museum.facts.count_in(:under(object)) < 300
}

// ## What a Survey records

type Mark = known | unsettled | skipped

spec fn is_marked(topics: Map<Trait, Topic>, object: Int, about: Trait, mark: Mark) -> Bool {
  topics.get(about) is some(topic) and match mark {
    :known => topic.having.has(object) or topic.lacking.has(object)
    :unsettled => topic.unsettled.has(object)
    :skipped => topic.skipped.has(object)
  }
}

spec fn mark_of(fact: Fact, player: PlayerName) -> Mark {
  if fact.confirmed() is none and not fact.voices.has(player) { :unsettled } else { :known }
}

// Whether the object should have this mark.
spec fn earns(
  museum: Museum,
  player: PlayerName,
  skips: Skips,
  object: ObjectName,
  about: Trait,
  mark: Mark,
) -> Bool {
  if mark is :skipped { return is_skipped(skips, object, about) }
  museum.facts.row((object, about)) is some(fact) and mark_of(fact, player) == mark
}

// Whether she may ask this of the object, by the Survey.
pub spec fn Survey.offers(self, object: Int, about: Trait) -> Bool {
  @topics.get(about) is some(topic) and @offers_topic(object, topic)
}

pub spec fn Survey.offers_topic(self, object: Int, topic: Topic) -> Bool {
  not (topic.having.has(object) or topic.lacking.has(object) or topic.skipped.has(object))
    and ((topic.unsettled.has(object) and @open_to_voices.has(object))
      or (@open_to_new_facts.has(object)
        and any other: Int { topic.having.has(other) or topic.lacking.has(other) }))
}
