// The sphinx's questions on one connection. None of this is saved.
import cores
import server/listener
import ./commands
import ./questions { Question }
import ./refusal { Refusal }
import ./state { change_by_clock, database, State }
import ./survey { Skips }
import ./words { ObjectName, PlayerName }

pub type Interview {
  player: PlayerName,
  named: ObjectName? = none,  // the object that her questions keep to
  asked: Question? = none,    // the last that was shown, which may have been withdrawn since
  skips: Skips = Map(),
}

pub fn Interview.new(player: PlayerName) -> Interview { Interview { player } }

// Replaces any open question. This and the other methods return the reply, and leave the question
// open if they're refused.
pub fn Interview.begin(edit self, named: ObjectName?) -> Text {
  state = database.state()
  if named is some(object) and not state.museum.inventory.has(object) {
    fail Refusal.no_such_object
  }

  @named = named
  @ask_next(state)
}

pub fn Interview.answer(edit self, holds: Bool) -> Text {
  question = @asked else fail Refusal.no_question
  noted = change_by_clock((state, clock_time) => {
    commands.answer_question(edit state, @player, question, holds, clock_time)
  })

  "{noted}\n{@ask_next(database.state())}"
}

pub fn Interview.skip(edit self) -> Text {
  state = database.state()
  question = @asked else fail Refusal.no_question
  if question.is_withdrawn(state.museum) { fail Refusal.no_question }
  @skips.get_or_insert(question.object, Set()).add(question.about)
  "Skipped.\n{@ask_next(state)}"
}

// Choosing takes a while in a large museum, so other players are served meanwhile.
fn Interview.ask_next(edit self, state: Frozen<State>) -> Text {
  @asked = cores.compute(() => questions.choose(state.museum, @player, @named, @skips))
    else fail listener.EndReason.aborted
  questions.text(@asked)
}
