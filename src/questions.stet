// Chooses the question that the sphinx asks a player. It sees only the museum, so it can't give
// away a riddle.
import bitset { BitSet }
import ./clues { Clue, Trait, WordedClue }
import ./counts { Counts }
import ./museum { Museum }
import ./survey { Skips, Survey, Topic }
import ./words { ObjectName, PlayerName }

pub data Question {
  object: ObjectName,
  about: Trait,
  article: Text?,
  last_number: Int,  // the museum's, when this was asked
}

// It's withdrawn once its object is removed, even if that name is added again.
pub fn Question.is_withdrawn(self, museum: Museum) -> Bool {
  not museum.is_in_inventory_since(@object, @last_number)
}

// What a yes or a no says of the object.
pub fn Question.said(self, holds: Bool) -> WordedClue {
  WordedClue { clue: Clue { about: @about, holds }, article: @article }
}

// The line that asks a question, or says that there's none.
pub fn text(chosen: Question?) -> Text {
  question = chosen
    else return "She has no more questions for you. To give her something new, type: vouch OBJECT FACT"

  "Is it true that {question.object} {question.said(true).in_third_person()}? Type: yes, no or skip"
}

// The least is asked first, so the counts are negated.
data Rank {
  needs_several_voices: Bool,
  lookalikes_having: Int,
  lookalikes_lacking: Int,
  lookalikes: Int,
  object: Size,
  fact: Text,  // as it's asked, without the article of "has"
}

Rank is Ordered

// If an object is `named`, she keeps to it.
pub fn choose(museum: Museum, player: PlayerName, named: ObjectName?, skips: Skips) -> Question? {
  // She asks only what she may, and has no question only when there's nothing that she may ask.
  claim if result is some(question) {
    survey.may_ask(museum, player, named, skips, question.object, question.about)
      and question.last_number == museum.last_number
  } else {
    every object: ObjectName, about: Trait {
      not survey.may_ask(museum, player, named, skips, object, about)
    }
  }

  // Nobody is asked what's confirmed, or what they have a voice on.
  claim if result is some(question) {
    museum.confirmed(question.object, question.about) is none
      and museum.voice(question.object, question.about, player) is none
  }

  survey = Survey(museum, player, named, skips)
  lookalikes = survey.lookalikes()
  all_lookalikes = count_lookalikes(lookalikes, BitSet().complement(survey.names.size))
  var best: (Rank, Trait)? = none
  for about, topic in survey.topics {
    invariant if best is some((rank, chosen)) {
      survey.offers(rank.object, chosen)
    } else {
      every i: Int, other: Trait { _rest.has(other) or not survey.offers(i, other) }
    }

    object = best_object(survey.askable(topic), topic, lookalikes, all_lookalikes) else continue
    rank = rank_of(object, about, topic, lookalikes[object])
    if best is some((best_rank, _)) and best_rank < rank { continue }
    best = (rank, about)
  }

  (rank, about) = try best
  object = survey.names[rank.object]
  article = article_for(museum, object, about)
  Question { object, about, article, last_number: museum.last_number }
}

fn rank_of(object: Size, about: Trait, topic: Topic, lookalikes: BitSet) -> Rank {
  Rank {
    needs_several_voices: not topic.one_short.has(object),
    lookalikes_having: -lookalikes.count_shared(topic.having),
    lookalikes_lacking: -lookalikes.count_shared(topic.lacking),
    lookalikes: -lookalikes.count(),
    object,
    fact: WordedClue { clue: Clue { about, holds: true } }.in_third_person(),
  }
}

// The object with the least Rank for this topic. There can be 300,000 topics for each of 1,000
// objects, which is too many to rank one by one, so this narrows down the whole set at once.
fn best_object(
  take askable: BitSet,
  topic: Topic,
  lookalikes: [BitSet],
  all_lookalikes: Counts,
) -> Size? {
  claim if result is some(object) {
    (old askable).has(object)
  } else {
    every object: Int { not (old askable).has(object) }
  }

  if askable.is_empty() { return none }
  var objects = askable
  if objects.has_any(topic.one_short) { objects.retain_all(topic.one_short) }
  count_lookalikes(lookalikes, topic.having).keep_highest(edit objects)
  count_lookalikes(lookalikes, topic.lacking).keep_highest(edit objects)
  all_lookalikes.keep_highest(edit objects)
  objects.first_from(0)
}

// How many lookalikes each object has among these. It's a lookalike of each of its own lookalikes.
fn count_lookalikes(lookalikes: [BitSet], among: BitSet) -> Counts {
  var counts = Counts()
  for other in among.iter() { counts.add(lookalikes[other]) }
  counts
}

// A fact keeps its article after its last affirmer has gone, and that one doesn't count.
fn article_for(museum: Museum, object: ObjectName, about: Trait) -> Text? {
  for name in [object] + museum.inventory.all().keys() {
    if museum.facts.get((name, about)) is some(fact) and fact.count(true) > 0 {
      return fact.article
    }
  }

  none
}
