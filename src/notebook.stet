// The sphinx's notebook, which lists the pairs of objects that she can't tell apart.
import ./catalog { Catalog }
import ./clues { Trait }
import ./museum { Museum }
import ./refusal { Refusal }

const page_size = 15

// Returns how many pairs there are, and those on one page. Pages count from 1.
fn pairs_on_page(catalog: Catalog, page: Int) -> (Size, List<(Size, Size)>) {
  claim result.0 == all_pairs(catalog).size and is_page(result.1, all_pairs(catalog), page)

  var total = 0, pairs = List<(Size, Size)>()
  for first in 0..catalog.names.size {
    invariant total == pairs_before(catalog, first).size
      and is_page(pairs, pairs_before(catalog, first), page)

    lookalikes = catalog.lookalikes(first)
    for second in first + 1..catalog.names.size {
      invariant total == pairs_before(catalog, first).size + pairs_of(catalog, first, second).size
      invariant is_page(
        pairs,
        pairs_before(catalog, first) + pairs_of(catalog, first, second),
        page,
      )

      if not lookalikes.has(second) { continue }
      if total / page_size + 1 == page { pairs.push((first, second)) }
      total += 1
    }
  }

  (total, pairs)
}

pub fn show(museum: Museum, page: Int) -> Text {
  catalog = Catalog(museum)
  (total, pairs) = pairs_on_page(catalog, page)
  if total == 0 {
    return "Her notebook is empty: there are no objects that she confuses."
  }

  if pairs.is_empty() { fail Refusal.no_such_page }

  var text = "She cannot tell these apart (page {page} of {total.ceil_div(page_size)}):"
  for (first, second) in pairs {
    hint = hint_about(museum, catalog, first, second)
      else hint_about(museum, catalog, second, first)
      else "What is true of just one of them?"
    text.add("\n  {catalog.names[first]} and {catalog.names[second]}. {hint}")
  }

  text
}

// Points to something that's confirmed of `known` and unknown of its lookalike. She picks the
// rarest such thing, which is the likeliest to set them apart.
fn hint_about(museum: Museum, catalog: Catalog, known: Size, lookalike: Size) -> Text? {
  open = catalog.confirmed[known].filter(at => not catalog.columns[at].fits.has(lookalike))
  rarest = try open.min_by(at => catalog.columns[at].fits.count())
  worded = museum.word(catalog.names[known], catalog.columns[rarest].clue)
  "She knows that {catalog.names[known]} {worded.in_third_person()}. And {catalog.names[lookalike]}?"
}

// ## What the notebook has to hold

// Each pair is listed once if no trait is confirmed of one and denied of the other, and otherwise
// not at all.
pub proof fn lists_just_the_confused(museum: Museum, catalog: Catalog, a: Size, b: Size) {
  require catalog.describes(museum)

  spec is_confused = a < b < catalog.names.size and every about: Trait {
    (museum.confirmed(catalog.names[a], about), museum.confirmed(catalog.names[b], about)) is not (
      some(true),
      some(false),
    ) | (some(false), some(true))
  }

  claim all_pairs(catalog).count_of((a, b)) == if is_confused { 1 } else { 0 }
}

// Whether `shown` is that page of `all`, which is nothing if there's no such page.
spec fn is_page(shown: [(Size, Size)], all: [(Int, Int)], page: Int) -> Bool {
  start = (page - 1) * 15
  if page < 1 or start >= all.size { return shown.size == 0 }
  shown.size == min(15, all.size - start) and every i, (a, b) in shown { all[start + i] == (a, b) }
}

// What all the pages hold, in order.
spec fn all_pairs(catalog: Catalog) -> [(Int, Int)] { pairs_before(catalog, catalog.names.size) }

// The pairs whose first object is before `end`.
spec fn pairs_before(catalog: Catalog, end: Int) -> [(Int, Int)] {
  claim every a: Int, b: Int {
    result.count_of((a, b))
      == Int(0 <= a < end and a < b < catalog.names.size and not catalog.tells_apart(a, b))
  }

  if end <= 0 { return [] }
  pairs_before(catalog, end - 1) + pairs_of(catalog, end - 1, catalog.names.size)
}

// The pairs of `first` with a later object that's before `end`.
spec fn pairs_of(catalog: Catalog, first: Int, end: Int) -> [(Int, Int)] {
  decreases max(end - first, 0)
  claim every a: Int, b: Int {
    result.count_of((a, b)) == Int(a == first and a < b < end and not catalog.tells_apart(a, b))
  }

  if end <= first + 1 { return [] }
  earlier = pairs_of(catalog, first, end - 1)
  if catalog.tells_apart(first, end - 1) { earlier } else { earlier + [(first, end - 1)] }
}
