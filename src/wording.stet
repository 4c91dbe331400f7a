// Sentences that more than one reply uses.
import ./clues { Clue, Trait, WordedClue }
import ./facts { Fact }
import ./words { ObjectName }

// States the side that leads, and how it stands.
pub fn fact(object: ObjectName, about: Trait, said: Fact) -> Text {
  holds = said.count(true) >= said.count(false)
  clue = WordedClue { clue: Clue { about, holds }, article: said.article }
  supporters = said.count(holds)
  opponents = said.count(not holds)
  standing = "{object} {clue.in_third_person()} ({supporters} for, {opponents} against"
  if said.verdict() is not none { return "Confirmed: {standing})." }
  "Unconfirmed: {standing}, needs {opponents + facts.lead_to_confirm - supporters} more)."
}
