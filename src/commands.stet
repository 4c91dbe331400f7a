// The commands that write, apart from those in waiting.stet. Each edits a draft of the State, which
// is discarded if it's refused.
import ./clues { Clue, Trait }
import ./museum { Museum }
import ./protocol
import ./questions { Question }
import ./refusal { Refusal }
import ./riddles { Riddle }
import ./state { State }
import ./statements { Statement }
import ./wording
import ./words { ObjectName, PlayerName }

// Returns the reply.
pub fn run(
  edit state: State,
  player: PlayerName,
  command: protocol.Command,
  clock_time: Moment,
) -> Text {
  // Vouching or retracting changes the player's own voice on one fact that they named.
  claim if succeeds and command is :vouch(readings) {
    any it in readings {
      state.museum.has_one_new_voice(
        old state.museum,
        it.object,
        it.said.clue.about,
        player,
        it.said.clue.holds,
      )
    }
  }

  claim if succeeds and command is :retract(readings) {
    any it in readings {
      state.museum.has_one_new_voice(old state.museum, it.object, it.said.clue.about, player, none)
    }
  }

  // A player can always take back what they said, whatever else the line might mean by now.
  claim if command is :retract(readings) {
    succeeds == any it in readings {
      (old state).museum.voice(it.object, it.said.clue.about, player) == it.said.clue.holds
    }
  }

  // No command speaks for another player, or silences them unless it removes the object.
  claim if succeeds {
    every object: ObjectName, about: Trait, other: PlayerName {
      other == player
        or state.museum.voice(object, about, other) == old state.museum.voice(object, about, other)
        or command == :remove(object)
    }
  }

  // Whatever a player has said of a fact, they can't erase it if the other witnesses confirm it.
  claim if succeeds {
    every object: ObjectName, about: Trait, other: PlayerName {
      if other != player
          and old state.museum.facts.row((object, about)) is some(fact)
          and fact.stands_without(player) {
        state.museum.voice(object, about, other) == fact.voices.get(other)
      }
    }
  }

  // A fact keeps its wording for as long as another player affirms it.
  claim if succeeds {
    every object: ObjectName, clue: Clue, other: PlayerName {
      if other != player and state.museum.voice(object, clue.about, other) == true {
        state.museum.worded(object, clue) == old state.museum.worded(object, clue)
      }
    }
  }

  // Unless it changes what's confirmed, no command spoils a riddle that she could have asked.
  claim every riddle: Riddle {
    if succeeds
        and state.museum.has_same_verdicts(old state.museum)
        and riddles.meets_the_rules(old state.museum, riddle) {
      riddles.meets_the_rules(state.museum, riddle)
    }
  } by {
    if command is :remove(object) {
      riddles.every_object_is_described(old state.museum, riddle, object)
    }

    riddles.same_material_makes_the_same_riddles(state.museum, old state.museum, riddle)
  }

  // An object enters the museum when a fact about it is confirmed, and only then. It stays until
  // it's removed.
  claim if succeeds {
    every object: ObjectName, about: Trait {
      state.museum.is_on_show(object)
        or state.museum.confirmed(object, about) is none
        or state.museum.confirmed(object, about) == (old state).museum.confirmed(object, about)
    }
  }

  claim if succeeds {
    every object: ObjectName {
      if (old state).museum.is_on_show(object) {
        state.museum.is_on_show(object) == (command != :remove(object))
      } else if state.museum.is_on_show(object) {
        any about: Trait { state.museum.confirmed(object, about) is not none }
      }
    }
  }

  claim if succeeds and command is :remove(object) {
    state.museum.inventory.row(object) is none and state.museum.facts.count_in(:under(object)) == 0
  }

  // A question is withdrawn exactly when its object is removed, and nothing brings it back.
  claim if succeeds {
    every question: Question {
      if question.last_number <= old state.museum.last_number {
        question.last_number <= state.museum.last_number
          and question.is_withdrawn(state.museum)
            == (question.is_withdrawn(old state.museum) or command == :remove(question.object))
      }
    }
  }

  claim if succeeds { museum.has_right_revision(old state.museum, state.museum) }

  // A player passes the gate if they name their own riddle's answer, and nobody passes otherwise.
  claim every name: PlayerName {
    spec is_solver = name == player
      and command is :answer(object)
      and (old state).trial_of(name)?.riddle.answer == object
    if is_solver {
      succeeds
        and state.passages_of(name) == (old state).passages_of(name) + 1
        and state.trial_of(name) is none
    } else {
      state.passages_of(name) == (old state).passages_of(name)
    }
  }

  // A wrong guess is used up if the object has been on show since the riddle was asked, and is
  // otherwise refused.
  claim if command is :answer(object)
      and (old state).trial_of(player) is some(trial)
      and trial.riddle.answer != object {
    if (old state).museum.inventory.row(object)?.first_revision is some(first)
        and first <= trial.museum_revision {
      succeeds
        and state.trial_of(player)?.is_last_guess
          == if trial.is_last_guess { none } else { some(true) }
    } else {
      fails
    }
  }

  // Only a player's own guess or surrender touches their riddle.
  claim every name: PlayerName {
    state.trial_of(name) == (old state).trial_of(name)
      or (name == player and command is :answer(_) | :give_up)
  }

  // A traveler whose riddle ends without a passage is turned away at that moment.
  claim if (old state).trial_of(player) is not none
      and state.trial_of(player) is none
      and state.passages_of(player) == (old state).passages_of(player) {
    state.players.row(player)?.turned_away_at == clock_time
  }

  // Credit is given once, as a riddle ends, to those who were noted when it was asked.
  claim state.settles_credit(old state, player)

  // The day's limit refuses none of these commands, and none changes a count.
  claim never fails Refusal.too_many_riddles
  claim identical(state.tally, old state.tally)

  match command {
    :add(object) => {
      state.museum.add(object, player, clock_time)
      "Added {object} to the storeroom. It enters the museum when a fact about it is confirmed."
    }
    :remove(object) => {
      state.museum.remove(object, player, clock_time)
      "Removed {object}."
    }
    :vouch(readings) => {
      statement = statements.to_vouch(readings, state.museum)
      fact = state.museum.vouch(statement.object, statement.said, player)
      "Noted. {wording.fact(statement.object, statement.said.clue.about, fact)}"
    }
    :retract(readings) => {
      statement = statements.to_retract(readings, state.museum, player)
      fact = state.museum.retract(statement.object, statement.said.clue, player)
      if fact.voices.is_empty() { return "Retracted." }
      "Retracted. {wording.fact(statement.object, statement.said.clue.about, fact)}"
    }
    :answer(object) => answer(edit state, player, object, clock_time)
    :give_up => {
      riddle = state.player(player).open_trial().riddle
      state.give_up(player, clock_time)
      dismissal(riddle)
    }
  }
}

// A yes or a no is a `vouch` that has just one reading. Returns the reply.
pub fn answer_question(
  edit state: State,
  player: PlayerName,
  question: Question,
  holds: Bool,
  clock_time: Moment,
) -> Text {
  // It changes the player's own voice on the fact and object that they were shown, and no other.
  claim if succeeds {
    state.museum.has_one_new_voice(old state.museum, question.object, question.about, player, holds)
  }

  claim if question.is_withdrawn(old state.museum) { fails and identical(state, old state) }

  if question.is_withdrawn(state.museum) { fail Refusal.no_question }
  statement = Statement(question.object, question.said(holds))
  run(edit state, player, :vouch([statement]), clock_time)
}

fn answer(edit state: State, player: PlayerName, object: ObjectName, clock_time: Moment) -> Text {
  riddle = state.player(player).open_trial().riddle
  match state.guess(player, object, clock_time) {
    :passed => {
      passages = state.player(player).passages.with_noun("passage", "passages")
      "Yes, {object}. The gate swings open, and you enter the city. You have earned {passages}."
    }
    :try_again => "{rebuttal(state.museum, riddle, object)} You have one more guess."
    :turned_away => "{rebuttal(state.museum, riddle, object)} {dismissal(riddle)}"
  }
}

fn rebuttal(museum: Museum, riddle: Riddle, object: ObjectName) -> Text {
  clue = riddles.objections(museum, riddle, object).first()
    else return "No, not by what she knew when she asked."
  "No: {object} {museum.word(object, Clue { ..clue, holds: not clue.holds }).in_third_person()}."
}

fn dismissal(riddle: Riddle) -> Text { "The answer was {riddle.answer}. She turns you away." }
