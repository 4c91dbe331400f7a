// The museum's confirmed facts, arranged for searching. Objects and clues go by their positions.
import bitset { BitSet }
import ./clues { Clue, Trait }
import ./museum { Museum }
import ./words { ObjectName }

// A clue, the objects that it's confirmed of, and those that its opposite is confirmed of. An
// object for which it's unknown is in neither set.
pub data Column { clue: Clue, fits: BitSet = BitSet(), rules_out: BitSet = BitSet() }

pub type Catalog {
  pub readonly names: List<ObjectName>,  // in alphabetical order
  pub readonly columns: List<Column>,
  pub readonly confirmed: List<List<Size>>,  // for each object, the columns that fit it
}

pub fn Catalog.new(museum: Museum) -> Catalog {
  names = museum.object_names()
  var columns = List<Column>(), confirmed = List.filled(names.size, List<Size>())

  // A trait has two columns side by side: its affirmation, and then its denial.
  var first_columns = Map<Trait, Size>()
  for object, name in names {
    for row in museum.facts.all().under(name) {
      holds = row.value().verdict() else continue
      about = row.key().1
      first = first_columns.get_or_insert(about, columns.size)
      if first == columns.size {
        for side in [true, false] { columns.push(Column { clue: Clue { about, holds: side } }) }
      }

      (fitting, opposite) = if holds { (first, first + 1) } else { (first + 1, first) }
      columns[fitting].fits.add(object)
      columns[opposite].rules_out.add(object)
      confirmed[object].push(fitting)
    }
  }

  Catalog { names, columns, confirmed }
}

// Every object but this one.
pub fn Catalog.rivals(self, object: Size) -> BitSet { BitSet.of([object]).complement(@names.size) }

// The objects that no confirmed fact tells apart from this one.
pub fn Catalog.lookalikes(self, object: Size) -> BitSet {
  var left = @rivals(object)
  for column in @confirmed[object] { left.remove_all(@columns[column].rules_out) }

  left
}
