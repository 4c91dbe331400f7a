// Every riddle that the sphinx has asked. A riddle has to be recorded here before it's asked.
import sha256
import server/store
import ./clues { Clue }
import ./museum { Museum }
import ./riddles { Riddle }

// Riddles are filed by their clues alone. The same clues may come to fit another object, but
// they're still the same riddle.
pub type Archive { pub readonly asked: store.Table<[u8; 32], Riddle> = store.Table() }

pub Archive is store.Tables

pub fn Archive.new() -> Archive { Archive {} }

// A long riddle's clues wouldn't fit in a key. This is saved, so it must never change.
fn digest(clues: [Clue]) -> [u8; 32] {
  var text = ""
  for clue in clues {
    text.add("{if clue.holds { "+" } else { "-" }}{clue.about}\n")
  }

  sha256.sha256(text)
}

pub fn Archive.has(self, riddle: Riddle) -> Bool { @asked.has(digest(riddle.clues)) }

pub spec fn Archive.keeps_all_of(self, earlier: Archive) -> Bool {
  every key: [u8; 32] {
    earlier.asked.row(key) is none or identical(@asked.row(key), earlier.asked.row(key))
  }
}

// Returns false, and records nothing, if the riddle mustn't be asked.
pub fn Archive.record(edit self, museum: Museum, riddle: Riddle) -> Bool {
  claim result == (riddles.meets_the_rules(museum, riddle) and not (old self).has(riddle))
  claim if result { @has(riddle) }
  claim @keeps_all_of(old self)
  claim every earlier: Riddle {
    if (old self).has(earlier) { @has(earlier) }
  }

  if @has(riddle) or not riddles.is_fair(museum, riddle) { return false }
  @asked.insert(digest(riddle.clues), riddle)
  true
}

// Neither a new order nor a new answer makes a new riddle.
pub proof fn same_clues_are_the_same_riddle(archive: Archive, a: Riddle, b: Riddle) {
  require every clue: Clue { a.clues.has(clue) == b.clues.has(clue) }
  claim archive.has(a) == archive.has(b)

  same_members_sorted(a.clues, b.clues, (x, y) => x < y)
}
