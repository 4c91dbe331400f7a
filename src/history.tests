import random
import ./riddles
import ./worlds

// Some of these begin with another, which an index mustn't confuse with it.
const answers: List<Text> = ["tin", "tin can", "tin-can", "tins", "cat"]

fn trial_numbered(number: Int, answer: ObjectName) -> Trial {
  riddle = riddles.Riddle { answer, clues: [worlds.clue(number, true)] }
  Trial { number, riddle, recital: "I have part {number}. What am I?", museum_revision: 0 }
}

// What `history` should reply, worked out from a plain list.
fn plain_reply(ended: [Trial], named: Text?) -> Text {
  found = ended.filter(it => named is none or named == it.riddle.answer).sorted_by(it => -it.number)
  if found.is_empty() { return "No past riddles." }
  heading = if found.size == 1 { "1 past riddle:" } else { "{found.size} past riddles:" }
  lines = found.first_items(10).map(it => "  {it.text()} Answer: {it.riddle.answer}.")
  "{heading}\n{lines.join("\n")}"
}

test "the history matches a plain list, in whatever order riddles end" (seed: u64) {
  var rng = random.new(seed), history = History(), ended = List<Trial>()
  var numbers = List.filled_by(300, at => at + 1)
  rng.shuffle(edit numbers)
  for number in numbers[..rng.below(80)] {
    trial = trial_numbered(number, answers[rng.below(answers.size)])
    history.record(trial)
    ended.push(trial)
  }

  expect history.show(none) == plain_reply(ended, none)
  for name in answers + ["ti", "unicorn"] { expect history.show(name) == plain_reply(ended, name) }
}

test "a large count has commas, and a riddle's number doesn't" {
  var history = History()
  for number in 1..=1_000 { history.record(trial_numbered(number, "cat")) }
  expect history.show("cat").starts_with("1,000 past riddles:\n  Riddle 1000: I have part 1000.")
}
