// Small museums for tests, and a plain model of what the spec says about them. The model calls
// nothing of the game's.
import random
import ./clues { Clue, WordedClue }
import ./museum { Museum }
import ./riddles { Riddle }
import ./words { ObjectName, PlayerName }

// What players have said about one trait of one object. Only `yes` and `no` are confirmed.
pub type Said = yes | no | nothing | lone_yes | lone_no | disputed

// A row for each object in the museum, and a column for each trait.
pub type World = List<List<Said>>

pub fn name_of(object: Int) -> Text { "object {object.zero_pad(3)}" }

pub fn clue(column: Int, holds: Bool) -> Clue { Clue { about: "have part {column}", holds } }

// Each row is a text such as "yn?", for yes, no and nothing said.
pub fn drawn(rows: [Str]) -> World {
  rows.map(row => row.bytes.map(c => match c {
    'y' => Said.yes
    'n' => Said.no
    else => Said.nothing
  }))
}

// The first object has every trait. All that's known of each other is that it lacks those listed.
pub fn with_rivals_lacking(rivals: [List<Int>]) -> World {
  traits = (rivals.flatten().max() else panic("no traits")) + 1
  var world: World = [List.filled(traits, Said.yes)]
  for lacks in rivals {
    world.push(List.filled_by(traits, at => if lacks.has(at) { Said.no } else { Said.nothing }))
  }

  world
}

// Up to six objects and seven traits, most of them confirmed.
pub fn random_world(seed: u64) -> World {
  var rng = random.new(seed)
  traits = rng.between(0, 7)
  objects = rng.between(0, 6)
  world_of_size(edit rng, objects, traits)
}

pub fn world_of_size(edit rng: random.Rng, objects: Int, traits: Int) -> World {
  var world = List<List<Said>>()
  for _ in 0..objects {
    var row = List<Said>()
    for _ in 0..traits {
      row.push(Said.all[rng.below(if rng.chance(0.6) { 2 } else { 6 })])
    }

    world.push(row)
  }

  world
}

table voices(said: Said) -> List<Bool> {
  :yes      => [true, true]
  :no       => [false, false]
  :nothing  => []
  :lone_yes => [true]
  :lone_no  => [false]
  :disputed => [false, true, false]
}

pub fn museum_of(world: World) -> Museum {
  var museum = Museum()
  stock(edit museum, world)
  museum
}

// Brings an object into the museum with no facts, by confirming one and taking it back.
pub fn add_on_show(edit museum: Museum, name: ObjectName, donor: PlayerName) {
  museum.add(name, donor, Moment.epoch())
  said = WordedClue { clue: clue(0, true) }
  for witness in ["ann", "bo"] { _ = museum.vouch(name, said, witness) }
  for witness in ["ann", "bo"] { _ = museum.retract(name, said.clue, witness) }
}

// Every third object has a spare in the storeroom. The model knows nothing of those, so each test
// against it also shows that they make no difference.
pub fn stock(edit museum: Museum, world: World) {
  for object, row in world {
    add_on_show(edit museum, name_of(object), "donor-{object}")
    if object % 3 == 0 {
      museum.add("{name_of(object)} spare", "donor-{object}", Moment.epoch())
    }

    for column, said in row {
      for witness, holds in voices(said) {
        worded = WordedClue { clue: clue(column, holds) }
        _ = museum.vouch(name_of(object), worded, "witness-{column}-{witness}")
      }
    }
  }
}

pub fn are_opposed(a: Said, b: Said) -> Bool { (a, b) is (:yes, :no) | (:no, :yes) }

// The pairs of objects that no confirmed fact tells apart, in alphabetical order.
pub fn confused_pairs(world: World) -> List<(Size, Size)> {
  var pairs = List<(Size, Size)>()
  for a in 0..world.size {
    for b in a + 1..world.size {
      if every column, said in world[a] { not are_opposed(said, world[b][column]) } {
        pairs.push((a, b))
      }
    }
  }

  pairs
}

// A clue in the model is a column, and `yes` or `no`.
pub type Hint = (Int, Said)

// The objects that might fit, whatever the unknown facts turn out to be.
fn candidates(world: World, hints: [Hint]) -> List<Int> {
  var found = List<Int>()
  for object, row in world {
    if not hints.any(((column, said)) => are_opposed(row[column], said)) { found.push(object) }
  }

  found
}

pub fn is_good_riddle(world: World, answer: Int, hints: [Hint]) -> Bool {
  not hints.is_empty()
    and hints.all(((column, said)) => world[answer][column] == said)
    and candidates(world, hints) == [answer]
    and hints.all(hint => candidates(world, hints.filter(other => other != hint)).size > 1)
}

// Every set of clues that leans the way that this object's row does, whether confirmed or not.
pub fn hint_sets(row: [Said]) -> List<List<Hint>> {
  var sets: List<List<Hint>> = [[]]
  for column, said in row {
    hint: Hint = (column, if said is :yes | :lone_yes { :yes } else { :no })
    sets += sets.map(hints => hints + [hint])
  }

  sets[1..]
}

// Each good riddle's answer and clues.
pub fn good_riddles(world: World) -> List<(Int, List<Hint>)> {
  var found = List<(Int, List<Hint>)>()
  for answer, row in world {
    for hints in hint_sets(row) {
      if is_good_riddle(world, answer, hints) { found.push((answer, hints)) }
    }
  }

  found
}

pub fn riddle_of(answer: Int, hints: [Hint]) -> Riddle {
  clues = hints.map(((column, said)) => clue(column, said is :yes))
  Riddle { answer: name_of(answer), clues: clues.sorted() }
}
