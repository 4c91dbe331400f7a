// The museum's confirmed facts, arranged for searching. Objects and clues go by their positions.
import bitset { BitSet }
import ./clues { Clue, Trait }
import ./museum { Museum }
import ./words { ObjectName }

// A clue, the objects that it's confirmed of, and those that its opposite is confirmed of. An
// object for which it's unknown is in neither set.
pub data Column { clue: Clue, fits: BitSet = BitSet(), rules_out: BitSet = BitSet() }

pub type Catalog {
  pub readonly names: List<ObjectName>,  // in alphabetical order
  pub readonly columns: List<Column> = [],
  pub readonly confirmed: List<List<Size>>,  // for each object, the columns that fit it

  // A trait has two columns side by side: its affirmation, and then its denial.
  first_columns: Map<Trait, Size> = Map(),
}
  claim @confirmed.size == @names.size
  claim every about, first in @first_columns {
    first + 1 < @columns.size
      and @columns[first].clue == Clue { about, holds: true }
      and @columns[first + 1].clue == Clue { about, holds: false }
  }

  claim every at, column in @columns { @column_of(column.clue.about, column.clue.holds) == at }
  claim every row in @confirmed {
    every at in row { at < @columns.size }
  }
  claim every column in @columns {
    every object in 0..@names.size {
      column.fits.has(object) == @knows(object, column.clue.about, column.clue.holds)
        and column.rules_out.has(object) == @knows(object, column.clue.about, not column.clue.holds)
    }
  }

spec fn Catalog.column_of(self, about: Trait, holds: Bool) -> Int? {
  first = try @first_columns.get(about)
  if holds { first } else { first + 1 }
}

// Whether it's recorded that the object has the trait, or that it hasn't.
pub spec fn Catalog.knows(self, object: Int, about: Trait, holds: Bool) -> Bool {
  0 <= object < @confirmed.size
    and @column_of(about, holds) is some(column)
    and any at in @confirmed[object] { at == column }
}

// It has each object on show once, and exactly the confirmed facts about them.
pub spec fn Catalog.describes(self, museum: Museum) -> Bool {
  (every name: ObjectName { @names.has(name) == museum.is_on_show(name) })
    and (every i in 1..@names.size { @names[i - 1] < @names[i] })
    and every object, name in @names {
      every about: Trait, holds: Bool {
        @knows(object, about, holds) == (museum.confirmed(name, about) == holds)
      }
    }
}

pub fn Catalog.new(museum: Museum) -> Catalog {
  claim result.describes(museum)

  names = museum.names_on_show()
  var catalog = Catalog { names, confirmed: List.filled(names.size, List<Size>()) }
  for object, name in names {
    invariant every i in 0..names.size {
      every about: Trait, holds: Bool {
        catalog.knows(i, about, holds)
          == (i < object and museum.confirmed(names[i], about) == holds)
      }
    }

    catalog.add_facts(museum, object, name)
  }

  catalog
}

fn Catalog.add_facts(edit self, museum: Museum, object: Size, name: ObjectName) {
  require object < @names.size
  claim @names == old @names
  claim every i: Int, about: Trait, holds: Bool {
    @knows(i, about, holds)
      == ((old self).knows(i, about, holds)
        or (i == object and museum.confirmed(name, about) == holds))
  }

  for row in museum.facts.all().under(name) {
    invariant @names == old @names
    invariant every i: Int, about: Trait, holds: Bool {
      @knows(i, about, holds)
        == ((old self).knows(i, about, holds)
          or (i == object
            and museum.confirmed(name, about) == holds
            and _rest.rows_left().get((name, about)) is none))
    }

    verdict = row.value().verdict() else continue
    @add_fact(object, row.key().1, verdict)
  }
}

fn Catalog.add_fact(edit self, object: Size, about: Trait, holds: Bool) {
  require object < @names.size
  claim @names == old @names
  claim every i: Int, other: Trait, side: Bool {
    @knows(i, other, side)
      == ((old self).knows(i, other, side) or (i == object and other == about and side == holds))
  }

  first = @first_column(about)
  (fitting, opposite) = if holds { (first, first + 1) } else { (first + 1, first) }
  @columns[fitting].fits.add(object)
  @columns[opposite].rules_out.add(object)
  @confirmed[object].push(fitting)
}

// Adds the trait's columns if it has none yet.
fn Catalog.first_column(edit self, about: Trait) -> Size {
  claim @first_columns.get(about) == result and @names == old @names
  claim every i: Int, other: Trait, side: Bool {
    @knows(i, other, side) == (old self).knows(i, other, side)
  }

  if @first_columns.get(about) is some(known) { return known }
  first = @columns.size
  @first_columns[about] = first
  @columns.push(Column { clue: Clue { about, holds: true } })
  @columns.push(Column { clue: Clue { about, holds: false } })
  first
}

// Every object but this one.
pub fn Catalog.rivals(self, object: Size) -> BitSet { BitSet.of([object]).complement(@names.size) }

pub spec fn Catalog.tells_apart(self, a: Int, b: Int) -> Bool {
  any about: Trait, holds: Bool { @knows(a, about, holds) and @knows(b, about, not holds) }
}

// The objects that no confirmed fact tells apart from this one.
pub fn Catalog.lookalikes(self, object: Size) -> BitSet {
  claim every other in 0..@names.size {
    result.has(other) == (other != object and not @tells_apart(object, other))
  }

  var left = @rivals(object)
  for done, column in @confirmed[object] {
    invariant every other in 0..@names.size {
      left.has(other)
        == (other != object
          and every i in 0..done { not @columns[@confirmed[object][i]].rules_out.has(other) })
    }

    left.remove_all(@columns[column].rules_out)
  }

  left
}
