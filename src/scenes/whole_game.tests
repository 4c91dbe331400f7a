// A whole game against a plain model.
import random
import server/scenarios
import ./helpers { act, join, needs_material, news_after_wait, restart, say, with_server }
import ../worlds { Hint, Said }

with scenarios

const witnesses: List<Text> = ["ann", "bo", "cy"]
const model_traits = 3

// For each object in the museum or the storeroom, what each witness says of each trait.
type Votes = Map<Int, Map<(Int, Text), Bool>>

fn said_in(votes: Map<(Int, Text), Bool>, column: Int, among: [Text] = witnesses) -> Said {
  lead = among.sum(name => match votes.get((column, name)) {
    some(true) => 1
    some(false) => -1
    none => 0
  })

  if lead >= 2 { :yes } else if lead <= -2 { :no } else { :nothing }
}

// Each fair riddle's clues, in order, and its answer.
fn fair_riddles(votes: Votes, on_show: Set<Int>) -> Map<List<Hint>, Int> {
  var museum = copy votes
  museum.retain((object, _) => on_show.has(object))
  world = museum.values().map(row => List.filled_by(model_traits, column => said_in(row, column)))
  var found = Map<List<Hint>, Int>()
  for at, object in museum.keys() {
    for hints in worlds.hint_sets(world[at]) {
      if worlds.is_good_riddle(world, at, hints) { found[hints] = object }
    }
  }

  found
}

fn hints_in(riddle: Str) -> List<Hint> {
  var hints = List<Hint>()
  for column in 0..model_traits {
    if riddle.contains("I have part {column}") { hints.push((column, :yes)) }
    if riddle.contains("I have no part {column}") { hints.push((column, :no)) }
  }

  hints
}

fn edit_museum(edit votes: Votes, edit rng: random.Rng) {
  object = rng.below(4)
  column = rng.below(model_traits)
  holds = rng.chance(0.5)
  statement = "thing {object} {if holds { "has" } else { "has no" }} part {column}"
  edit row = votes.get(object) else {
    expect act("ann", "add thing {object}")
    votes[object] = Map()
    return
  }

  match rng.below(8) {
    0 => {
      is_blank = every it in 0..model_traits {
        said_in(row, it) is :nothing and said_in(row, it, among: ["bo", "cy"]) is :nothing
      }

      expect act("ann", "remove thing {object}") == is_blank
      if is_blank { votes.swap_remove(object) }
    }
    1 => {
      has_vouched = row.get((column, "bo")) == holds
      expect act("bo", "retract {statement}") == has_vouched
      if has_vouched { row.swap_remove((column, "bo")) }
    }
    else => for witness in witnesses {
      if rng.chance(0.2) { continue }
      expect act(witness, "vouch {statement}")
      row[(column, witness)] = holds
    }
  }
}

// An object enters the museum with its first confirmed fact, and stays until it's removed.
fn update_show(edit on_show: Set<Int>, votes: Votes) {
  on_show.retain(object => votes.has(object))
  for object, row in votes {
    if any column in 0..model_traits { said_in(row, column) is not :nothing } {
      on_show.add(object)
    }
  }
}

test "she asks a fair, new riddle whenever there is one, as the museum changes" (seed: u64) {
  set_time_limit(120s)
  with_server(() => {
    var rng = random.new(seed), votes: Votes = Map()
    var on_show = Set<Int>(), asked = Set<List<Hint>>()
    for name in witnesses + ["tia"] { join(name) }
    for round in 1..=15 {
      for _ in 0..3 {
        edit_museum(edit votes, edit rng)
        update_show(edit on_show, votes)
      }

      if round == 10 { restart(witnesses + ["tia"]) }

      fair = fair_riddles(votes, on_show)
      heard = news_after_wait("tia")
      if asked.has_all(Set.of(fair.keys())) {
        expect heard == needs_material and act("tia", "leave")
      } else {
        expect fair.get(hints_in(heard)) is some(answer)
          and asked.add(hints_in(heard))
          and say("tia", "answer thing {answer}").starts_with("Yes")
      }
    }
  })
}
