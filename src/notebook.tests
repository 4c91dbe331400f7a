import ./worlds

test "the notebook has exactly the pairs that no confirmed fact tells apart" (seed: u64) {
  world = worlds.random_world(seed)
  var expected = List<(Size, Size)>()
  for a in 0..world.size {
    for b in a + 1..world.size {
      var differ = false
      for column, said in world[a] {
        differ = differ or worlds.are_opposed(said, world[b][column])
      }

      if not differ { expected.push((a, b)) }
    }
  }

  expect pairs_on_page(Catalog(worlds.museum_of(world)), 1) == (expected.size, expected)
}

test "a long notebook comes in pages" {
  museum = worlds.museum_of(worlds.drawn(["", "", "", "", "", "", ""]))
  first = show(museum, 1).lines().map(line => copy line)
  second = show(museum, 2).lines().map(line => copy line)
  expect second[0] == "She cannot tell these apart (page 2 of 2):"
  expect first.size == 1 + 15 and second.size == 1 + 6
  expect Set.of(first[1..] + second[1..]).size == 21
  expect show(museum, each(0, 3, Int.max_value())) fails :no_such_page
}
