// The words that players type. They're kept in one spelling, so that "A  Comb" and "comb" are the
// same object, and they can't hold anything that would disturb another player's terminal.

pub type PlayerName = Text where is_player_name(it)

fn is_player_name(text: Str) -> Bool {
  1 <= text.size <= 20 and text.bytes.all(c => c is 'a'..='z' | '0'..='9' | '-')
}

pub type Phrase = Text where is_phrase(it)
pub type ObjectName = Phrase

fn is_phrase(text: Str) -> Bool {
  1 <= text.size <= 40 and text.bytes.all(c => c is 'a'..='z' | '0'..='9' | '-' | '\'' | ' ')
}

const sentence_ends = ascii_set(".?!")

// Splits a line into lower-case words, without the mark that ends a sentence. A phone's curly
// apostrophe becomes a plain one.
pub fn split(line: Str) -> List<Text> {
  plain = line.replace("’", "'")
  plain.trim().trim_chars(sentence_ends).lower_ascii().words().map(word => copy word)
}

pub fn is_article(word: Str) -> Bool { word is "a" | "an" | "the" }

pub fn phrase(words: [Text]) -> Phrase? { Phrase.of(words.join(" ")) }

// Leaves out any leading articles, so that a name that's printed can always be typed back.
pub fn object_name(words: [Text]) -> ObjectName? {
  start = try words.find_where(word => not is_article(word))
  phrase(words[start..])
}

expect object_name(split("  A  Tin   Can?! ")) == "tin can"
expect object_name(split("the a team")) == "team"
expect object_name(split("the")) is none
expect object_name(split("bell\u{7}")) is none
expect object_name(["x".repeat(40)]) is not none and object_name(["x".repeat(41)]) is none
