// The riddles that have ended, which any player may read. An open riddle is never here, so nothing
// in this module can give away its answer.
import server/store
import ./players { Trial }
import ./words { ObjectName }

const riddles_shown = 10

// It keeps its own words, since the museum may come to word the same clues differently.
pub data PastRiddle { recital: Text, answer: ObjectName }

pub data Answers { answer: store.Index<ObjectName> }

pub Answers is store.Indexes<Int, PastRiddle> {
  fn add_keys(edit self, _number: Int, past: PastRiddle) { @answer.add(past.answer) }
}

// Riddles are filed by their numbers.
pub type History {
  pub readonly riddles: store.Table<Int, PastRiddle, store.InMemory, Answers> = store.Table(),
}

pub History is store.Tables

pub fn History.new() -> History { History {} }

pub fn History.record(edit self, ended: Trial) {
  @riddles.insert(ended.number, PastRiddle { recital: ended.recital, answer: ended.riddle.answer })
}

// Whether this riddle is here, with the number, the words and the answer that it was asked with.
pub fn History.has(self, trial: Trial) -> Bool {
  @riddles.get(trial.number) is some(past)
    and past.recital == trial.recital
    and past.answer == trial.riddle.answer
}

// The reply to `history`. If an object is named, it keeps to the riddles with that answer.
pub fn History.show(self, named: ObjectName?) -> Text {
  claim if @count(named) == 0 {
    result == "No past riddles."
  } else {
    result == @count(named).with_noun("past riddle") + ":" + as_listed(@highest(named))
  }

  count = @count(named)
  if count == 0 { return "No past riddles." }
  var text = "{count.with_noun("past riddle")}:"
  shown = @highest(named)
  spec heading = text.bytes
  for at, (number, past) in shown {
    invariant text == heading + as_listed(shown[..at])

    text.add("\n  Riddle {number}: {past.recital} Answer: {past.answer}.")
  }

  text
}

spec fn as_listed(shown: [(Int, PastRiddle)]) -> [u8] {
  (number, past) = shown.last() else return []
  as_listed(shown[..shown.size - 1])
    + "\n  Riddle "
    + signed_decimal(number)
    + ": "
    + past.recital.bytes
    + " Answer: "
    + past.answer.bytes
    + "."
}

fn History.count(self, named: ObjectName?) -> Int {
  claim (result == 0) == every number: Int { not @matches(number, named) }

  object = named else return @riddles.size()
  @riddles.count_by(it => it.answer, object)
}

// Whether a past riddle has this number, and the answer that was named, if one was.
spec fn History.matches(self, number: Int, named: ObjectName?) -> Bool {
  @riddles.row(number) is some(past) and (named is none or named == past.answer)
}

fn History.highest(self, named: ObjectName?) -> List<(Int, PastRiddle)> {
  claim result.size <= 10
  claim every (number, past) in result { @matches(number, named) and @riddles.row(number) == past }
  claim every i in 1..result.size { result[i - 1].0 > result[i].0 }

  // A riddle is left out only for ten with higher numbers.
  claim every number: Int {
    if @matches(number, named) and not result.any(it => it.0 == number) {
      result.size == 10 and every it in result { it.0 > number }
    }
  }

  object = named else return @riddles.all().reversed().limit(riddles_shown).to_list()
  @riddles.all_with_key(it => it.answer, object).reversed().limit(riddles_shown).to_list()
}
