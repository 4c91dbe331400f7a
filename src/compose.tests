import ./worlds { Hint, World }

// Asks riddles until there are none left, and returns them in order.
fn ask_all(world: World, seed: u64, effort: Int) -> List<Riddle> {
  museum = worlds.museum_of(world)
  var archive = Archive(), asked = List<Riddle>(), steps = effort
  loop {
    match compose(museum, archive, seed +% u64(asked.size), steps) {
      :found(riddle) => {
        expect archive.record(museum, riddle)
        asked.push(riddle)
        steps = effort
      }
      :needs_effort => steps *= 2
      :none_left => return asked
    }
  }
}

// The model's riddles, each with how much she should like it.
fn all_riddles(world: World) -> Map<Riddle, (Int, Int, Int)> {
  var found = Map<Riddle, (Int, Int, Int)>()
  for answer, row in world {
    for hints in worlds.hint_sets(row) {
      if not worlds.is_good_riddle(world, answer, hints) { continue }
      lures = hints.map(((column, said)) => world.count(other => other[column] == said) - 1)
      denials = hints.count(((_, said)) => said is :no)
      found[worlds.riddle_of(answer, hints)] =
        (-max(denials - 2, 0), lures.min() else panic("no clues"), -hints.size)
    }
  }

  found
}

test "she asks every fair riddle once and nothing else, even if she starts with little effort" (
  seed: u64,
) {
  world = worlds.random_world(seed)
  expected = Set.of(all_riddles(world).keys())
  for effort in [1, usual_effort] {
    asked = ask_all(world, seed, effort)
    expect asked.size == expected.size and Set.of(asked) == expected
  }
}

test "in a small museum, she asks the most misleading riddles first, apart from lists of denials" (
  seed: u64,
) {
  world = copy worlds.random_world(seed).first_items(5)
  liking = all_riddles(world)
  order = ask_all(world, seed, usual_effort).map(riddle => liking.get(riddle) else panic("unfair"))
  expect order.reversed().is_sorted()
}

// Each clue of the first object rules out just one rival, so its riddle needs all of them.
fn world_with_long_riddle(length: Int) -> World {
  rivals = List.filled_by(length, i => "y".repeat(i) + "n" + "y".repeat(length - i - 1))
  rows = ["y".repeat(length)] + rivals
  worlds.drawn(rows.map(row => row[..]))
}

test "two misleading clues beat one that gives the answer away" {
  asked = ask_all(worlds.drawn(["yyy", "ynn", "nyn"]), 0, usual_effort)
  expect asked[0] == worlds.riddle_of(0, [(0, :yes), (1, :yes)])
}

test "she favors misleading riddles of up to five clues, but asks longer ones too" {
  for length in [5, 6, 12] {
    museum = worlds.museum_of(world_with_long_riddle(length))
    catalog = Catalog(museum)
    var best: Best? = none, rng = random.new(0)
    for answer in 0..=length {
      expect search_answer(edit best, catalog, Archive(), answer, usual_effort, edit rng)
    }

    expect best?.riddle.clues.size == if length == 5 { 5 } else { 1 }
    expect ask_all(world_with_long_riddle(length), 0, usual_effort)
      .any(it => it.clues.size == length)
  }
}

test "a riddle with three denials waits until the others are used" {
  asked = ask_all(worlds.drawn(["nnn", "ynn", "nyn", "nny"]), 0, usual_effort)
  expect asked.map(riddle => riddle.clues.size) == [1, 1, 1, 3]
}

test "an object that nobody has described might be the answer to anything" {
  expect ask_all(worlds.drawn(["yn", "ny", "??"]), 0, usual_effort).is_empty()
}

// ## Dead ends

// Only the first object can be an answer. It has every trait, and each rival lacks a few. The
// search begins with traits 0 and 1, and picks one of `width` traits for each of `depth` more
// rivals. Only then does it meet a rival that can't be ruled out without making 0 or 1 unnecessary.
fn world_with_dead_end(depth: Int, width: Int) -> World {
  group = List.filled_by(depth + 2, at => List.filled_by(width, i => 2 + at * width + i))
  (first, second) = (group[0][1..], group[1][1..])
  var rivals: List<List<Int>> = [[0] + first, [1] + second]
  rivals.extend(group[2..])
  rivals.append([first + second, [0] + group[2], [1] + group[2]])
  worlds.with_rivals_lacking(rivals)
}

test "a dead end with billions of branches doesn't keep her from a riddle" {
  museum = worlds.museum_of(world_with_dead_end(each(22, 97), 3))  // 97 all but fills a label.
  var archive = Archive()
  for seed in 0..20 {
    expect compose(museum, archive, u64(seed), usual_effort) is :found(riddle)
      and archive.record(museum, riddle)
  }
}

test "if she can tell an object from all the others, her first search finds a riddle" (seed: u64) {
  var rng = random.new(seed)
  size = rng.between(1, 25)
  width = rng.between(2, 4)
  world = if rng.chance(0.5) {
    world_with_dead_end(size, width)
  } else {
    traits = rng.between(0, 20)
    worlds.world_of_size(edit rng, size + 1, traits)
  }

  museum = worlds.museum_of(world)
  confused = worlds.confused_pairs(world)
  outcome = compose(museum, Archive(), seed, usual_effort)
  if any object in 0..world.size { confused.all(((a, b)) => a != object and b != object) } {
    expect outcome is :found(riddle) and riddles.is_fair(museum, riddle)
  } else {
    expect outcome is :none_left
  }
}
