// Searches for a good riddle that hasn't been asked.
//
// A riddle is a minimal set of clues that rules out every rival of its answer, which is a minimal
// hitting set. This lists those as Murakami and Uno's MMCS does, and skips each branch that can't
// beat the best riddle so far. That can spend all its steps in one dead end, so if it runs out with
// nothing to show, she whittles riddles at random instead.
import bitset { BitSet }
import random
import ./archive { Archive }
import ./catalog { Catalog, Column }
import ./museum { Museum }
import ./riddles { Riddle }

// The clues that suggest the most wrong answers rule out little, and are mostly denials. So without
// these, her favorite riddles would be long lists of what the answer isn't.
const comfortable_length = 5
const comfortable_denials = 2

// She compares the riddles of a few objects and not of all, or one object would always win.
const shortlist_size = 5

// The number of steps for each object that's nearly always plenty. It's enough to whittle an object
// with a full label.
pub const usual_effort = 200_000

pub type Outcome =
  | found(Riddle)
  | none_left     // Every fair riddle has been asked.
  | needs_effort  // The search stopped before it could tell.

// A clue that fits the answer. Its lure is how many wrong answers it's confirmed of too.
data Candidate { column: Size, lure: Int, is_denial: Bool }

// What she judges a riddle by.
data Style { length: Int = 0, denials: Int = 0, weakest_lure: Int = Int.max_value() }

fn Style.adding(self, clue: Candidate) -> Style {
  Style {
    length: @length + 1,
    denials: @denials + if clue.is_denial { 1 } else { 0 },
    weakest_lure: min(@weakest_lure, clue.lure),
  }
}

// Higher is better: comfort, then a high lure in the weakest clue, then brevity. The search relies
// on the fact that adding a clue never raises it.
fn Style.rank(self) -> (Int, Int, Int) {
  discomfort = max(@length - comfortable_length, 0) + max(@denials - comfortable_denials, 0)
  (-discomfort, @weakest_lure, -@length)
}

// A chosen clue, and the rivals that no other chosen clue rules out.
data Chosen { column: Size, ruled_out_alone: BitSet }

// Part of a riddle, in which every clue is needed.
data Draft { chosen: List<Chosen> = [], rivals_left: BitSet, style: Style = Style {} }

// Returns none if this clue would make an earlier one unnecessary.
fn Draft.adding(self, catalog: Catalog, candidate: Candidate) -> Draft? {
  rules_out = catalog.columns[candidate.column].rules_out
  if @chosen.any(earlier => rules_out.has_all(earlier.ruled_out_alone)) { return none }

  var next = copy self, ruled_out_alone = copy @rivals_left
  for edit earlier in next.chosen { earlier.ruled_out_alone.remove_all(rules_out) }

  ruled_out_alone.retain_all(rules_out)
  next.chosen.push(Chosen { column: candidate.column, ruled_out_alone })
  next.rivals_left.remove_all(rules_out)
  next.style = @style.adding(candidate)
  next
}

data Best { riddle: Riddle, style: Style }

fn beats(contender: Style, best: Best?) -> Bool {
  if best is some(leader) { contender.rank() > leader.style.rank() } else { true }
}

// The search for one answer's riddles.
type Search {
  catalog: read Catalog,
  archive: read Archive,
  answer: Size,
  hardest_first: List<Size>,  // its rivals, beginning with those that the fewest clues rule out
  steps_left: Int,
}

// Tries each way to finish the draft with these candidates, until the steps run out.
fn Search.finish(edit self, edit best: Best?, draft: Draft, candidates: [Candidate]) {
  @steps_left -= 1 + draft.chosen.size + candidates.size
  rival = @hardest_first.first_where(object => draft.rivals_left.has(object))
    else return @consider(edit best, draft)

  // Some clue has to rule out this rival. Trying the strongest first leads to a short riddle early,
  // which then cuts off the long ones.
  var untried = candidates.filter(it => beats(draft.style.adding(it), best))
  options = untried
    .filter(it => @catalog.columns[it.column].rules_out.has(rival))
    .sorted_by(it => -@catalog.columns[it.column].rules_out.count_shared(draft.rivals_left))
  for option in options {
    if @steps_left < 0 { return }
    @steps_left -= draft.chosen.size + untried.size
    untried.retain(it => it != option)  // This branch lists every riddle that has the option.
    next = draft.adding(@catalog, option) else continue
    if not beats(next.style, best) { continue }

    // allow(may-not-terminate): each level uses up one of the answer's facts, which are limited.
    @finish(edit best, next, untried)
  }
}

fn Search.consider(self, edit best: Best?, draft: Draft) {
  clues = draft.chosen.map(it => @catalog.columns[it.column].clue).sorted()

  // allow(slow-guard): checking the order costs less than the sort did.
  riddle = Riddle { answer: @catalog.names[@answer], clues }
  if not @archive.has(riddle) { best = Best { riddle, style: draft.style } }
}

// Starts with all the candidates, and drops each that isn't needed, in a random order. It never has
// to turn back, and may end at any of the answer's riddles.
fn Search.whittle(self, candidates: [Candidate], edit rng: random.Rng) -> Draft {
  var untried = copy candidates, draft = Draft { rivals_left: @catalog.rivals(@answer) }
  rng.shuffle(edit untried)
  while untried.pop() is some(candidate) {
    var left_to_it = copy draft.rivals_left
    for other in untried {
      left_to_it.remove_all(@catalog.columns[other.column].rules_out)
    }

    if left_to_it.is_empty() { continue }
    draft = draft.adding(@catalog, candidate) else panic("a kept clue has a rival to itself")
  }

  draft
}

// Improves on `best` with a riddle for this answer, if it can. Returns whether it tried them all.
fn search_answer(
  edit best: Best?,
  catalog: Catalog,
  archive: Archive,
  answer: Size,
  effort: Int,
  edit rng: random.Rng,
) -> Bool {
  var candidates = List<Candidate>(), ways_to_rule_out = List.filled(catalog.names.size, 0)
  for column in catalog.confirmed[answer] {
    Column { clue, fits, rules_out } = catalog.columns[column]
    if rules_out.is_empty() { continue }
    candidates.push(Candidate { column, lure: fits.count() - 1, is_denial: not clue.holds })
    for rival in rules_out.iter() { ways_to_rule_out[rival] += 1 }
  }

  rivals = catalog.rivals(answer)
  hardest_first = rivals.list().sorted_by(rival => ways_to_rule_out[rival])
  var search = Search { catalog, archive, answer, hardest_first, steps_left: effort }
  search.finish(edit best, Draft { rivals_left: rivals }, candidates)
  if search.steps_left >= 0 { return true }

  if best is none {
    steps_to_whittle = (candidates.size + 1).pow(2)
    for _ in 0..effort / steps_to_whittle {
      draft = search.whittle(candidates, edit rng)
      if beats(draft.style, best) { search.consider(edit best, draft) }
    }
  }

  false
}

// Spends about `effort` steps at most on searching each object, and as many on whittling. The seed
// picks the shortlist.
pub fn compose(museum: Museum, archive: Archive, seed: u64, effort: Int) -> Outcome {
  catalog = Catalog(museum)

  // With nothing to rule out, any clue would be unnecessary.
  if catalog.names.size < 2 { return :none_left }

  var answers = List.filled_by(catalog.names.size, object => Size(object)), rng = random.new(seed)
  answers.retain(answer => catalog.lookalikes(answer).is_empty())
  rng.shuffle(edit answers)

  var best: Best? = none, tried_all = true
  for tried, answer in answers {
    if tried >= shortlist_size and best is not none { break }
    if not search_answer(edit best, catalog, archive, answer, effort, edit rng) {
      tried_all = false
    }
  }

  if best is some(winner) {
    :found(winner.riddle)
  } else if tried_all {
    :none_left
  } else {
    :needs_effort
  }
}
