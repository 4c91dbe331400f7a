// Clues, such as "has teeth" or "cannot eat": how they're read, and how they're worded.
import ./words

// Something that an object may or may not be like. It's a Verb's name and a phrase, as in
// "can eat", and is never negative.
pub type Trait = Text where Verb.from_name(it.cut(' ').0) is not none

pub data Clue { about: Trait, holds: Bool }

pub Clue is Ordered

// "has a tail" is the opposite of "has no tail", so the article is kept apart from the Trait.
pub data WordedClue { clue: Clue, article: Text? = none }

table Verb | affirmed: Str | denied: Str | own_affirmed: Str | own_denied: Str {
  have     | "has"         | "has no"    | "I have"          | "I have no"
  can      | "can"         | "cannot"    | "I can"           | "I cannot"
  be       | "is"          | "is not"    | "I am"            | "I am not"
}

// If these words begin with a form of "does not have", returns how many of them it takes.
pub fn do_not_have_size(typed: [Text]) -> Size? {
  match typed {
    ["does" | "do", "not", "have", ..] => 3
    ["doesn't" | "don't", "have", ..] => 2
    else => none
  }
}

// Returns the verb that these words begin with, whether it's affirmed, and how many words it takes.
fn leading_verb(typed: [Text]) -> (Verb, Bool, Size)? {
  if do_not_have_size(typed) is some(size) { return (:have, false, size) }
  match typed {
    ["has" | "have", "no", ..] => (:have, false, 2)
    ["has" | "have", ..] => (:have, true, 1)
    ["cannot" | "can't", ..] => (:can, false, 1)
    ["can", "not", ..] => (:can, false, 2)
    ["can", ..] => (:can, true, 1)
    ["isn't" | "aren't", ..] => (:be, false, 1)
    ["is" | "are", "not", ..] => (:be, false, 2)
    ["is" | "are", ..] => (:be, true, 1)
    else => none
  }
}

pub fn parse(typed: [Text]) -> WordedClue? {
  (verb, holds, verb_size) = try leading_verb(typed)
  var rest = typed[verb_size..], article: Text? = none
  if verb is :have and rest.first() is some(first) and words.is_article(first) {
    article = first
    rest = rest[1..]
  }

  // A second negative, or a second article, would give one Trait two spellings.
  first = try rest.first()
  if first[..] is "no" | "not" or (verb is :have and words.is_article(first)) { return none }
  WordedClue { clue: Clue { about: "{verb.name} {try words.phrase(rest)}", holds }, article }
}

// The verb, and the words that follow it.
fn WordedClue.parts(self) -> (Verb, Text) {
  (verb_name, after) = @clue.about.cut(' ')
  verb = Verb.from_name(verb_name) else panic("a Trait begins with a verb")
  phrase = after else panic("a Trait has a phrase")
  if @clue.holds and @article is some(article) { return (verb, "{article} {phrase}") }
  (verb, phrase)
}

// As in "has a tail".
pub fn WordedClue.in_third_person(self) -> Text {
  (verb, phrase) = @parts()
  "{if @clue.holds { verb.affirmed } else { verb.denied }} {phrase}"
}

// As in "I have a tail".
fn WordedClue.in_first_person(self) -> Text {
  claim result == @clause()

  (verb, phrase) = @parts()
  "{if @clue.holds { verb.own_affirmed } else { verb.own_denied }} {phrase}"
}

// Words a riddle. What the answer is comes first, and what it isn't comes as a twist.
pub fn recite(clues: [WordedClue]) -> Text {
  require not clues.is_empty()
  claim result == riddle_text(clues)

  affirmed = clauses(clues.filter(it => it.clue.holds))
  denied = clauses(clues.filter(it => not it.clue.holds))
  if denied.is_empty() { return "{list_of(affirmed)}. What am I?" }
  if affirmed.is_empty() { return "{list_of(denied)}. What am I?" }
  "{list_of(affirmed)}, but {list_of(denied)}. What am I?"
}

fn clauses(clues: [WordedClue]) -> List<Text> {
  claim result.map(it => it.bytes) == clues.map(it => it.clause())

  clues.map(it => it.in_first_person())
}

// As in "a, b and c".
fn list_of(items: [Text]) -> Text {
  require not items.is_empty()
  claim result == listed(items.map(it => it.bytes))

  last = items.size - 1
  if last == 0 { items[0] } else { "{items[..last].join(", ")} and {items[last]}" }
}

// ## What a riddle's text has to be

// One clause for each clue and no others, with the denials last.
pub spec fn riddle_text(clues: [WordedClue]) -> [u8] {
  affirmed = clues.filter(it => it.clue.holds).map(it => it.clause())
  denied = clues.filter(it => not it.clue.holds).map(it => it.clause())
  link: [u8] = if affirmed.size > 0 and denied.size > 0 { ", but " } else { "" }
  listed(affirmed) + link + listed(denied) + ". What am I?"
}

// This spells its words out, so that a slip in the Verb table isn't in the claim too.
spec fn WordedClue.clause(self) -> [u8] {
  (verb, after) = @clue.about.bytes.cut(' ')
  phrase = after else []
  if not @clue.holds {
    return if verb == "have" {
      "I have no " + phrase
    } else if verb == "can" {
      "I cannot " + phrase
    } else {
      "I am not " + phrase
    }
  }

  words = if @article is some(article) { article.bytes + " " + phrase } else { phrase }
  if verb == "have" {
    "I have " + words
  } else if verb == "can" {
    "I can " + words
  } else {
    "I am " + words
  }
}

spec fn listed(items: [[u8]]) -> [u8] {
  last = items.last() else return []
  if items.size == 1 { last } else { items[..items.size - 1].join(", ") + " and " + last }
}
