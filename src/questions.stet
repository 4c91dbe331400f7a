// Chooses the question that the sphinx asks a player. It sees only the museum, so it can't give
// away a riddle.
import ./clues { Clue, Trait, WordedClue }
import ./museum { Museum }
import ./survey { Survey }
import ./words { ObjectName, PlayerName }

pub data Question { object: ObjectName, about: Trait, article: Text? }

// What a yes or a no says of the object.
pub fn Question.said(self, holds: Bool) -> WordedClue {
  WordedClue { clue: Clue { about: @about, holds }, article: @article }
}

// The line that asks a question, or says that there's none.
pub fn text(chosen: Question?) -> Text {
  question = chosen
    else return "She has no more questions for you. To give her something new, type: vouch OBJECT FACT"

  "Is it true that {question.object} {question.said(true).in_third_person()}? Type: yes, no or skip"
}

// The least is asked first.
data Rank {
  object: Size,
  fact: Text,  // as it's asked, without the article of "has"
}

Rank is Ordered

// If an object is `named`, she keeps to it.
pub fn choose(museum: Museum, player: PlayerName, named: ObjectName?) -> Question? {
  survey = Survey(museum, player, named)
  var best: (Rank, Trait)? = none
  for about, topic in survey.topics {
    object = survey.askable(topic).first_from(0) else continue
    rank = Rank { object, fact: WordedClue { clue: Clue { about, holds: true } }.in_third_person() }
    if best is some((best_rank, _)) and best_rank < rank { continue }
    best = (rank, about)
  }

  (rank, about) = try best
  object = survey.names[rank.object]
  Question { object, about, article: article_for(museum, object, about) }
}

// A fact keeps its article after its last affirmer has gone, and that one doesn't count.
fn article_for(museum: Museum, object: ObjectName, about: Trait) -> Text? {
  for name in [object] + museum.objects.all().keys() {
    if museum.facts.get((name, about)) is some(fact) and fact.count(true) > 0 {
      return fact.article
    }
  }

  none
}
