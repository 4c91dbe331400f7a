// The sphinx's notebook, which lists the pairs of objects that she can't tell apart.
import ./catalog { Catalog }
import ./museum { Museum }
import ./refusal { Refusal }

const page_size = 15

// Returns how many pairs there are, and those on one page. Pages count from 1.
fn pairs_on_page(catalog: Catalog, page: Int) -> (Size, List<(Size, Size)>) {
  var total = 0, pairs = List<(Size, Size)>()
  for first in 0..catalog.names.size {
    for second in catalog.lookalikes(first).iter_from(first + 1) {
      if total / page_size + 1 == page { pairs.push((first, second)) }
      total += 1
    }
  }

  (total, pairs)
}

pub fn show(museum: Museum, page: Int) -> Text {
  catalog = Catalog(museum)
  (total, pairs) = pairs_on_page(catalog, page)
  if total == 0 {
    return "Her notebook is empty: there are no objects that she confuses."
  }

  if pairs.is_empty() { fail Refusal.no_such_page }

  var text = "She cannot tell these apart (page {page} of {total.ceil_div(page_size)}):"
  for (first, second) in pairs {
    hint = question(museum, catalog, first, second)
      else question(museum, catalog, second, first)
      else "What is true of just one of them?"
    text.add("\n  {catalog.names[first]} and {catalog.names[second]}. {hint}")
  }

  text
}

// Asks about something that's confirmed of `known` and unknown of its lookalike. She picks the
// rarest such thing, which is the likeliest to set them apart.
fn question(museum: Museum, catalog: Catalog, known: Size, lookalike: Size) -> Text? {
  open = catalog.confirmed[known].filter(at => not catalog.columns[at].fits.has(lookalike))
  rarest = try open.min_by(at => catalog.columns[at].fits.count())
  worded = museum.word(catalog.names[known], catalog.columns[rarest].clue)
  "She knows that {catalog.names[known]} {worded.in_third_person()}. And {catalog.names[lookalike]}?"
}
