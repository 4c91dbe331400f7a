// Reads a riddle as a traveler does, to check that its text has just the clues that were judged.
// It shares no words or tables with clues.stet, so that one slip can't be in both.
import ./clues { Clue }

// Returns the clues in their sorted order, or none if the text isn't a riddle.
pub fn clues_in(recital: Str) -> List<Clue>? {
  body = try (try recital.strip_prefix("I ")).strip_suffix(". What am I?")

  // Players' words are in lower case, so each capital I begins a clause.
  clauses = body.split_text("I ")
  var heard = List<Clue>()
  for at, clause in clauses {
    heard.push(try clue_in(if at == clauses.size - 1 { clause } else { try without_link(clause) }))
  }

  heard.sorted()
}

fn without_link(clause: Str) -> Str? {
  clause.strip_suffix(", but ") else clause.strip_suffix(", ") else clause.strip_suffix(" and ")
}

// The first that matches wins.
const openings: List<(Text, Text, Bool)> = [
  ("have no ", "have", false),
  ("have a ", "have", true),
  ("have an ", "have", true),
  ("have the ", "have", true),
  ("have ", "have", true),
  ("cannot ", "can", false),
  ("can not ", "can", false),
  ("can ", "can", true),
  ("am not ", "be", false),
  ("am ", "be", true),
]

fn clue_in(clause: Str) -> Clue? {
  for (opening, verb, holds) in openings {
    if clause.strip_prefix(opening) is some(phrase) {
      return Clue { about: "{verb} {phrase}", holds }
    }
  }

  none
}
