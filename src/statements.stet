// Which fact a line such as "tin can has a lid" means. `parse` finds each way to read its words,
// and `to_vouch` and `to_retract` choose among those by what's in the museum and the storeroom.
import ./clues { WordedClue }
import ./museum { Museum }
import ./refusal { Refusal }
import ./words { ObjectName, PlayerName }

pub type Statement {
  pub readonly object: ObjectName,
  pub readonly said: WordedClue,
  keeps_idle_any: Bool = false,
}

pub fn Statement.new(object: ObjectName, said: WordedClue) -> Statement {
  Statement { object, said }
}

// That line might be about a tin or a tin can. These are the possibilities, and a later one is
// preferred, so they go from the shortest name to the longest.
pub type Readings = List<Statement>

pub fn parse(typed: [Text]) -> Readings {
  idle_anys = find_idle_anys(typed)
  var readings = List<Statement>()
  for at in 1..typed.size {
    object = words.object_name(typed[..at]) else continue
    fact = words_from(typed, at, except: idle_anys)
    if clues.parse(fact) is some(said) { readings.push(Statement(object, said)) }

    // A saved fact may have an idle "any" in it, and still goes by the words that `look` shows.
    if fact != typed[at..]
        and clues.parse(typed[at..]) is some(said)
        and said.in_third_person() == typed[at..].join(" ") {
      readings.push(Statement { object, said, keeps_idle_any: true })
    }
  }

  if readings.is_empty() { fail Refusal.bad_statement }
  readings
}

// The last reading whose object exists. An idle "any" is kept only if the object has that very
// fact.
pub fn to_vouch(readings: Readings, museum: Museum) -> Statement {
  readings.last_where(it => {
    museum.inventory.has(it.object)
      and (not it.keeps_idle_any or museum.facts.has((it.object, it.said.clue.about)))
  }) else fail Refusal.no_such_object
}

// The last reading that the player has vouched for, since an object that was added later may have
// given their words another. Without one, it's read as `vouch` would, and so will be refused.
pub fn to_retract(readings: Readings, museum: Museum, player: PlayerName) -> Statement {
  readings.last_where(it => museum.has_vouched(it.object, it.said.clue, player))
    else to_vouch(readings, museum)
}

// The position of each "any" that adds nothing, as in "does not have any wings".
fn find_idle_anys(typed: [Text]) -> List<Int> {
  var positions = List<Int>()
  for at in 0..typed.size {
    end = at + (clues.do_not_have_size(typed[at..]) else continue)
    if typed.get(end) == "any" { positions.push(end) }
  }

  positions
}

fn words_from(typed: [Text], start: Size, except: [Int]) -> List<Text> {
  var kept = List<Text>()
  for at in start..typed.size {
    if not except.has(at) { kept.push(typed[at]) }
  }

  kept
}
