// What one player knows, arranged for choosing a question. They know what's confirmed, and also
// their own voice on a fact that isn't. Objects go by their positions.
import bitset { BitSet }
import ./clues { Trait }
import ./facts { Fact }
import ./museum { Museum }
import ./words { ObjectName, PlayerName }

// The traits that a player has skipped, for each object.
pub type Skips = Map<ObjectName, Set<Trait>>

// How each object stands on one trait.
pub data Topic {
  having: BitSet = BitSet(),     // known to have it
  lacking: BitSet = BitSet(),    // known not to
  unsettled: BitSet = BitSet(),  // known neither way
  one_short: BitSet = BitSet(),  // the unsettled ones that one more voice could settle
  skipped: BitSet = BitSet(),
}

pub type Survey {
  pub readonly names: List<ObjectName>,  // of the museum and the storeroom, in alphabetical order
  pub readonly topics: Map<Trait, Topic> = Map(),
  open_to_voices: BitSet = BitSet(),     // she may ask what others have said of these
  open_to_new_facts: BitSet = BitSet(),  // and of these, also what nobody has
}

// If an object is `named`, she may ask about no other.
pub fn Survey.new(museum: Museum, player: PlayerName, named: ObjectName?, skips: Skips) -> Survey {
  names = museum.objects.all().keys()
  var survey = Survey { names }
  for object, name in names {
    for row in museum.facts.all().under(name) {
      survey.add_fact(object, row.key().1, row.value(), player)
    }

    if skips.get(name) is some(traits) {
      for about in traits {
        survey.topics.get_or_insert(about, Topic {}).skipped.add(object)
      }
    }

    if (named is none or named == name) and not museum.is_at_witness_limit(name, player) {
      survey.open_to_voices.add(object)
      if (named == name or museum.shows(name)) and not museum.is_at_fact_limit(name) {
        survey.open_to_new_facts.add(object)
      }
    }
  }

  survey
}

fn Survey.add_fact(edit self, object: Size, about: Trait, fact: Fact, player: PlayerName) {
  edit topic = @topics.get_or_insert(about, Topic {})
  match fact.verdict() else fact.voices.get(player) {
    some(true) => topic.having.add(object)
    some(false) => topic.lacking.add(object)
    none => {
      topic.unsettled.add(object)
      if fact.is_one_voice_short() { topic.one_short.add(object) }
    }
  }
}

// The objects of which she may ask this topic.
pub fn Survey.askable(self, topic: Topic) -> BitSet {
  var objects = copy topic.unsettled
  objects.retain_all(@open_to_voices)
  if not topic.having.is_empty() or not topic.lacking.is_empty() {
    objects.add_all(@open_to_new_facts)
    objects.remove_all(topic.having)
    objects.remove_all(topic.lacking)
  }

  objects.remove_all(topic.skipped)
  objects
}

// For each object, the others that nothing the player knows tells from it.
pub fn Survey.lookalikes(self) -> List<BitSet> {
  var lookalikes =
    List.filled_by(@names.size, object => BitSet.of([object]).complement(@names.size))
  for _, topic in @topics {
    for object in topic.having.iter() { lookalikes[object].remove_all(topic.lacking) }
    for object in topic.lacking.iter() { lookalikes[object].remove_all(topic.having) }
  }

  lookalikes
}
