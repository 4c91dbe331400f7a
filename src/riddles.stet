// What a riddle is, and when it's fair. The search in compose.stet only proposes riddles, and
// `is_fair` decides.
import ./clues { Clue, Trait }
import ./museum { Museum }
import ./words { ObjectName, PlayerName }

// The clues are kept in order and without repeats, so that a set of them has just one form.
pub data Riddle { answer: ObjectName, clues: List<Clue> }
  where clues.size >= 1 and every i in 1..clues.size { clues[i - 1] < clues[i] }

// Whether a confirmed fact contradicts the clue. An unknown one doesn't.
pub spec fn is_ruled_out(museum: Museum, object: ObjectName, clue: Clue) -> Bool {
  museum.confirmed(object, clue.about) == some(not clue.holds)
}

pub spec fn is_rival(museum: Museum, riddle: Riddle, object: ObjectName) -> Bool {
  museum.is_on_show(object) and object != riddle.answer
}

pub spec fn answer_fits(museum: Museum, riddle: Riddle) -> Bool {
  museum.is_on_show(riddle.answer) and every clue in riddle.clues {
    museum.confirmed(riddle.answer, clue.about) == some(clue.holds)
  }
}

pub spec fn no_rival_fits(museum: Museum, riddle: Riddle) -> Bool {
  every object: ObjectName {
    if is_rival(museum, riddle, object) {
      any clue in riddle.clues { is_ruled_out(museum, object, clue) }
    }
  }
}

// No other clue rules out this object.
pub spec fn hangs_on(museum: Museum, riddle: Riddle, object: ObjectName, clue: Clue) -> Bool {
  every other in riddle.clues { other == clue or not is_ruled_out(museum, object, other) }
}

// Without this clue, some other object might fit.
pub spec fn is_needed(museum: Museum, riddle: Riddle, clue: Clue) -> Bool {
  any object: ObjectName {
    is_rival(museum, riddle, object) and hangs_on(museum, riddle, object, clue)
  }
}

pub spec fn meets_the_rules(museum: Museum, riddle: Riddle) -> Bool {
  answer_fits(museum, riddle)
    and no_rival_fits(museum, riddle)
    and every clue in riddle.clues { is_needed(museum, riddle, clue) }
}

// The riddle's clues that rule out this object.
pub fn objections(museum: Museum, riddle: Riddle, object: ObjectName) -> List<Clue> {
  claim every clue: Clue {
    result.has(clue) == (riddle.clues.has(clue) and is_ruled_out(museum, object, clue))
  }

  riddle.clues.filter(clue => museum.verdict(object, clue.about) == some(not clue.holds))
}

fn rivals_of(museum: Museum, riddle: Riddle) -> List<ObjectName> {
  claim every object: ObjectName { result.has(object) == is_rival(museum, riddle, object) }

  museum.names_on_show().filter(object => object != riddle.answer)
}

fn fits_answer(museum: Museum, riddle: Riddle) -> Bool {
  claim result == answer_fits(museum, riddle)

  museum.shows(riddle.answer)
    and riddle.clues.all(clue => museum.verdict(riddle.answer, clue.about) == some(clue.holds))
}

pub fn is_fair(museum: Museum, riddle: Riddle) -> Bool {
  claim result == meets_the_rules(museum, riddle)

  // A clue is needed if it's the only one to rule out some rival.
  var needed = Set<Clue>()
  rivals = rivals_of(museum, riddle)
  for at, rival in rivals {
    invariant every i in 0..at {
      any clue in riddle.clues { is_ruled_out(museum, rivals[i], clue) }
    }

    invariant every clue in needed { is_needed(museum, riddle, clue) }
    invariant every i in 0..at {
      every clue in riddle.clues {
        if hangs_on(museum, riddle, rivals[i], clue) { needed.has(clue) }
      }
    }

    against = objections(museum, riddle, rival)
    first = against.first() else return false
    if against.all(clue => clue == first) { needed.add(first) }
  }

  fits_answer(museum, riddle) and riddle.clues.all(clue => needed.has(clue))
}

// The harm to rule out: a traveler names an object that really fits, and is told that it's wrong.
// `truth` is the traits that the object really has, and may be anything that the confirmed facts
// allow.
pub proof fn no_other_answer_is_right(
  museum: Museum,
  riddle: Riddle,
  object: ObjectName,
  truth: Set<Trait>,
) {
  require meets_the_rules(museum, riddle), museum.is_on_show(object)
  require every about: Trait {
    if museum.confirmed(object, about) is some(holds) { truth.has(about) == holds }
  }

  claim (every clue in riddle.clues { truth.has(clue.about) == clue.holds })
    == (object == riddle.answer)
}

// The harm to rule out: a riddle becomes possible, and the sphinx sleeps on. The museum's revision
// stays the same only while its material does.
pub proof fn same_material_makes_the_same_riddles(a: Museum, b: Museum, riddle: Riddle) {
  require a.has_same_material(b)
  claim meets_the_rules(a, riddle) == meets_the_rules(b, riddle)
}

// There's no fair riddle while an object on show is blank, so none is lost when that object goes.
pub proof fn every_object_is_described(museum: Museum, riddle: Riddle, object: ObjectName) {
  claim if meets_the_rules(museum, riddle) and museum.is_on_show(object) {
    any clue in riddle.clues { museum.confirmed(object, clue.about) is not none }
  }
}

// Those who made a fair riddle possible: the donor of its answer, and the witnesses on the winning
// side of each confirmed fact about its clues, whether that fits an object or rules one out.
pub fn contributors(museum: Museum, riddle: Riddle) -> Set<PlayerName> {
  exhibit =
    museum.inventory.get(riddle.answer) else panic("a fair riddle's answer is in the museum")
  var found = Set.of([exhibit.donor])
  for object in museum.names_on_show() {
    for clue in riddle.clues {
      fact = museum.facts.get((object, clue.about)) else continue
      holds = fact.verdict() else continue
      for witness, voice in fact.voices {
        if voice == holds { found.add(witness) }
      }
    }
  }

  found
}
