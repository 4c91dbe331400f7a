import random
import ./worlds { World }

test "the notebook has exactly the pairs that no confirmed fact tells apart" (seed: u64) {
  world = worlds.random_world(seed)
  expected = worlds.confused_pairs(world)
  expect pairs_on_page(Catalog(worlds.museum_of(world)), 1) == (expected.size, expected)
}

// What she might ask about the two: each fact that's confirmed of one and unknown of the other.
fn open_questions(world: World, a: Size, b: Size) -> List<Text> {
  var questions = List<Text>()
  for (known, other) in [(a, b), (b, a)] {
    for column, said in world[known] {
      if said is not :yes | :no or world[other][column] is :yes | :no { continue }
      fact = "{if said is :yes { "has" } else { "has no" }} part {column}"
      questions.push("She knows that {worlds.name_of(known)} {fact}. And {worlds.name_of(other)}?")
    }
  }

  if questions.is_empty() { ["What is true of just one of them?"] } else { questions }
}

// Reads every page, as a player would, and compares each line with the model.
fn expect_whole_notebook(world: World) {
  museum = worlds.museum_of(world)
  pages = worlds.confused_pairs(world).chunks(15).map(pairs => copy pairs)
  if pages.is_empty() {
    expect show(museum, 1).starts_with("Her notebook is empty")
    return
  }

  for at, pairs in pages {
    lines = show(museum, at + 1).lines().map(line => copy line)
    expect lines[0] == "She cannot tell these apart (page {at + 1} of {pages.size}):"
    expect lines.size == 1 + pairs.size
    for i, (a, b) in pairs {
      expect lines[1 + i].strip_prefix("  {worlds.name_of(a)} and {worlds.name_of(b)}. ")
          is some(question)
        and open_questions(world, a, b).has(question)
    }
  }

  expect show(museum, pages.size + 1) fails :no_such_page
}

test "each page has the model's pairs, and asks only about what's unknown" (seed: u64) {
  var rng = random.new(seed)
  objects = rng.between(0, 24)
  traits = rng.between(0, 5)
  expect_whole_notebook(worlds.world_of_size(edit rng, objects, traits))
}

// A BitSet has 64 objects to a word.
test "so it does in a museum of more than 64 objects" {
  var rng = random.new(1)
  world = worlds.world_of_size(edit rng, each(64, 65, 130), 12)
  expect worlds.confused_pairs(world).size > 30
  expect_whole_notebook(world)
}

test "a last page that's full isn't followed by an empty one" {
  world = worlds.drawn(List.filled(each(6, 10), ""))
  expect worlds.confused_pairs(world).size % 15 == 0
  expect_whole_notebook(world)
}

test "a long notebook comes in pages" {
  museum = worlds.museum_of(worlds.drawn(["", "", "", "", "", "", ""]))
  first = show(museum, 1).lines().map(line => copy line)
  second = show(museum, 2).lines().map(line => copy line)
  expect second[0] == "She cannot tell these apart (page 2 of 2):"
  expect first.size == 1 + 15 and second.size == 1 + 6
  expect Set.of(first[1..] + second[1..]).size == 21
  expect show(museum, each(0, 3, Int.max_value())) fails :no_such_page
}
