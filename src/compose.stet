// Searches for a good riddle that hasn't been asked.
//
// A riddle is a minimal set of clues that rules out every rival of its answer, which is a minimal
// hitting set. This lists those as Murakami and Uno's MMCS does, and skips each branch that can't
// beat the best riddle so far.
import bitset { BitSet }
import random
import ./archive { Archive }
import ./catalog { Catalog }
import ./museum { Museum }
import ./riddles { Riddle }

// Only clues that rule out little can be very misleading, so without this her favorite riddles
// would also be her longest.
const comfortable_length = 5

// She compares the riddles of a few objects and not of all, or one object would always win.
const shortlist_size = 5

// The number of steps for each object that's nearly always plenty.
pub const usual_effort = 200_000

pub type Outcome =
  | found(Riddle)
  | none_left     // Every fair riddle has been asked.
  | needs_effort  // The search stopped before it could tell.

// A clue that fits the answer. Its lure is how many wrong answers it's confirmed of too.
data Candidate { column: Size, lure: Int }

// Higher is better: a length that's comfortable, or nearly so, then a high lure in the weakest
// clue, then brevity. Adding a clue never raises it.
type Rank = (Int, Int, Int)

fn rank(length: Int, weakest_lure: Int) -> Rank {
  (-max(length, comfortable_length), weakest_lure, -length)
}

// A chosen clue, and the rivals that no other chosen clue rules out.
data Chosen { column: Size, ruled_out_alone: BitSet }

// Part of a riddle, in which every clue is needed.
data Draft { chosen: List<Chosen> = [], rivals_left: BitSet, weakest_lure: Int }

// Returns none if this clue would make an earlier one unnecessary.
fn Draft.adding(self, catalog: Catalog, candidate: Candidate) -> Draft? {
  rules_out = catalog.columns[candidate.column].rules_out
  if @chosen.any(earlier => rules_out.has_all(earlier.ruled_out_alone)) { return none }

  var next = copy self, ruled_out_alone = copy @rivals_left
  for edit earlier in next.chosen { earlier.ruled_out_alone.remove_all(rules_out) }

  ruled_out_alone.retain_all(rules_out)
  next.chosen.push(Chosen { column: candidate.column, ruled_out_alone })
  next.rivals_left.remove_all(rules_out)
  next.weakest_lure = min(@weakest_lure, candidate.lure)
  next
}

data Best { riddle: Riddle, rank: Rank }

fn beats(contender: Rank, best: Best?) -> Bool {
  if best is some(leader) { contender > leader.rank } else { true }
}

// The search for one answer's riddles.
type Search {
  catalog: read Catalog,
  archive: read Archive,
  answer: Size,
  hardest_first: List<Size>,  // its rivals, beginning with those that the fewest clues rule out
  steps_left: Int,
}

// Tries each way to finish the draft with these candidates, until the steps run out.
fn Search.finish(edit self, edit best: Best?, draft: Draft, candidates: [Candidate]) {
  @steps_left -= 1 + draft.chosen.size + candidates.size
  rival = @hardest_first.first_where(object => draft.rivals_left.has(object))
    else return @consider(edit best, draft)

  // Some clue has to rule out this rival. Trying the strongest first leads to a short riddle early,
  // which then cuts off the long ones.
  length = draft.chosen.size + 1
  var untried = candidates.filter(it => beats(rank(length, min(draft.weakest_lure, it.lure)), best))
  options = untried
    .filter(it => @catalog.columns[it.column].rules_out.has(rival))
    .sorted_by(it => -@catalog.columns[it.column].rules_out.count_shared(draft.rivals_left))
  for option in options {
    if @steps_left < 0 { return }
    @steps_left -= length + untried.size
    untried.retain(it => it != option)  // This branch lists every riddle that has the option.
    next = draft.adding(@catalog, option) else continue
    if not beats(rank(length, next.weakest_lure), best) { continue }

    // allow(may-not-terminate): each level uses up one of the answer's facts, which are limited.
    @finish(edit best, next, untried)
  }
}

fn Search.consider(self, edit best: Best?, draft: Draft) {
  clues = draft.chosen.map(it => @catalog.columns[it.column].clue).sorted()

  // allow(slow-guard): checking the order costs less than the sort did.
  riddle = Riddle { answer: @catalog.names[@answer], clues }
  if not @archive.has(riddle) {
    best = Best { riddle, rank: rank(clues.size, draft.weakest_lure) }
  }
}

// Improves on `best` with a riddle for this answer, if it can. Returns whether it tried them all.
fn search_answer(
  edit best: Best?,
  catalog: Catalog,
  archive: Archive,
  answer: Size,
  effort: Int,
) -> Bool {
  var candidates = List<Candidate>(), ways_to_rule_out = List.filled(catalog.names.size, 0)
  for column in catalog.confirmed[answer] {
    if catalog.columns[column].rules_out.is_empty() { continue }
    candidates.push(Candidate { column, lure: catalog.columns[column].fits.count() - 1 })
    for rival in catalog.columns[column].rules_out.iter() { ways_to_rule_out[rival] += 1 }
  }

  rivals = catalog.rivals(answer)
  hardest_first = rivals.list().sorted_by(rival => ways_to_rule_out[rival])
  var search = Search { catalog, archive, answer, hardest_first, steps_left: effort }
  search.finish(
    edit best,
    Draft { rivals_left: rivals, weakest_lure: hardest_first.size },
    candidates,
  )
  search.steps_left >= 0
}

// Spends about `effort` steps at most on each object. The seed picks the shortlist.
pub fn compose(museum: Museum, archive: Archive, seed: u64, effort: Int) -> Outcome {
  catalog = Catalog(museum)

  // With nothing to rule out, any clue would be unnecessary.
  if catalog.names.size < 2 { return :none_left }

  var answers = List.filled_by(catalog.names.size, object => Size(object)), rng = random.new(seed)
  answers.retain(answer => catalog.lookalikes(answer).is_empty())
  rng.shuffle(edit answers)

  var best: Best? = none, tried_all = true
  for tried, answer in answers {
    if tried >= shortlist_size and best is not none { break }
    if not search_answer(edit best, catalog, archive, answer, effort) { tried_all = false }
  }

  if best is some(winner) {
    :found(winner.riddle)
  } else if tried_all {
    :none_left
  } else {
    :needs_effort
  }
}
