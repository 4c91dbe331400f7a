// The riddles that have ended, which any player may read. An open riddle is never here, so nothing
// in this module can give away its answer.
import server/store
import ./players { Trial }
import ./words { ObjectName }

const riddles_shown = 10

// It keeps its own words, since the museum may come to word the same clues differently.
pub data PastRiddle { recital: Text, answer: ObjectName }

pub data Answers { answer: store.Index<ObjectName> }

pub Answers is store.Indexes<Int, PastRiddle> {
  fn add_keys(edit self, _number: Int, past: PastRiddle) { @answer.add(past.answer) }
}

// Riddles are filed by their numbers.
pub type History {
  pub readonly riddles: store.Table<Int, PastRiddle, store.InMemory, Answers> = store.Table(),
}

pub History is store.Tables

pub fn History.new() -> History { History {} }

pub fn History.record(edit self, ended: Trial) {
  @riddles.insert(ended.number, PastRiddle { recital: ended.recital, answer: ended.riddle.answer })
}

// Whether this riddle is here, with the number, the words and the answer that it was asked with.
pub fn History.has(self, trial: Trial) -> Bool {
  @riddles.get(trial.number) is some(past)
    and past.recital == trial.recital
    and past.answer == trial.riddle.answer
}

// The reply to `history`. If an object is named, it keeps to the riddles with that answer.
pub fn History.show(self, named: ObjectName?) -> Text {
  count = @count(named)
  if count == 0 { return "No past riddles." }
  var text = "{count.with_noun("past riddle")}:"
  for (number, past) in @highest(named) {
    text.add("\n  Riddle {number}: {past.recital} Answer: {past.answer}.")
  }

  text
}

fn History.count(self, named: ObjectName?) -> Int {
  object = named else return @riddles.size()
  @riddles.count_by(it => it.answer, object)
}

fn History.highest(self, named: ObjectName?) -> List<(Int, PastRiddle)> {
  object = named else return @riddles.all().reversed().limit(riddles_shown).to_list()
  @riddles.all_with_key(it => it.answer, object).reversed().limit(riddles_shown).to_list()
}
