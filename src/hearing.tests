import random
import ./clues { WordedClue }
import ./words

fn heard(recital: Str) -> Text? {
  (try clues_in(recital)).map(clue => "{if clue.holds { "+" } else { "-" }}{clue.about}").join(", ")
}

test heard {
  "I have teeth, but I cannot eat. What am I?" => "-can eat, +have teeth"
  "I have a bed, I can run and I am wet. What am I?" => "+be wet, +can run, +have bed"
  "I have no eye and I am not a tool. What am I?" => "-be a tool, -have eye"
  "I have salt and pepper. What am I?" => "+have salt and pepper"
  "I am red and I am red. What am I?"  => "+be red, +be red"
  "I am red or I am blue. What am I?"  => none
  "I eat. What am I?"                  => none
  "I am red."                          => none
  ""                                   => none
}

const verbs: List<Text> = ["has", "has no", "doesn't have", "can", "cannot", "is", "is not"]

// The words that a riddle is itself made of, which a player may put in a fact too.
const tricky_words: List<Text> = [
  "a", "an", "the", "no", "not", "and", "but", "I", "am", "have", "can", "cannot", "what", "tail",
  ",",
]

fn is_heard_right(said: [WordedClue]) -> Bool {
  clues_in(clues.recite(said)) == said.map(it => it.clue).sorted()
}

// If one weren't, the rule on saved changes would keep her from asking any riddle that had it.
test "every short fact that a player can type is heard as it was meant, anywhere in a riddle" {
  red = WordedClue { clue: Clue { about: "be red", holds: true } }
  dry = WordedClue { clue: Clue { about: "be wet", holds: false } }
  verb = each(verbs)
  for first in tricky_words {
    for second in tricky_words + [""] {
      for third in tricky_words + [""] {
        said = clues.parse(words.split("{verb} {first} {second} {third}")) else continue
        expect is_heard_right([said]) and is_heard_right([said, red, dry])
        expect is_heard_right([said, red, red, dry, dry])
      }
    }
  }
}

test "a riddle of any length is heard with exactly its clues" (seed: u64) {
  var rng = random.new(seed), said = List<WordedClue>()
  length = rng.between(1, 12)
  while said.size < length {
    phrase = List.filled_by(rng.between(1, 6), _ => tricky_words[rng.below(tricky_words.size)])
    typed = "{verbs[rng.below(verbs.size)]} {phrase.join(" ")}"
    if clues.parse(words.split(typed)) is some(worded) { said.push(worded) }
  }

  expect is_heard_right(said)
}
