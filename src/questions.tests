import random
import ./clues
import ./words

const now = Moment.epoch()

fn parsed(fact: Str) -> WordedClue { clues.parse(words.split(fact)) else panic("it's a fact") }

// What she asks Ann, as in "kite has teeth", or "" if there's nothing.
fn asked(museum: Museum, named: ObjectName? = none) -> Text {
  question = choose(museum, "ann", named) else return ""
  text(question).trim_prefix("Is it true that ").trim_suffix("? Type: yes, no or skip")
}

fn museum_with(objects: [ObjectName]) -> Museum {
  var museum = Museum()
  for object in objects { museum.add(object, "ann", now) }
  museum
}

fn Museum.hear(edit self, witnesses: [PlayerName], object: ObjectName, fact: Str) {
  for witness in witnesses { _ = @vouch(object, parsed(fact), witness) }
}

test "she asks nothing more of an object once the player has 100 facts about it" {
  var museum = museum_with(["comb", "dog"])
  for part in 0..99 { museum.hear(["ann", "bo"], "dog", "has part {part}") }
  if each(true, false) {
    museum.hear(["cy"], "dog", "can swim")
  } else {
    museum.hear(["ann"], "comb", "cannot swim")
  }

  expect asked(museum, "dog") == "dog can swim"
  museum.hear(["ann"], "dog", "has part 99")
  expect asked(museum, "dog") == ""
}

test "of an object with 300 facts, she asks only those" {
  var museum = museum_with(["comb", "dog"])
  for part in 0..299 {
    museum.hear(["a{part / 100}", "b{part / 100}"], "dog", "has part {part}")
  }

  museum.hear(["ann"], "comb", "cannot swim")
  expect asked(museum, "dog") == "dog can swim"
  museum.hear(["bo"], "dog", "is loyal")
  expect asked(museum, "dog") == "dog is loyal"
  museum.hear(["cy"], "dog", "is loyal")
  expect asked(museum, "dog") == ""
}

test "an article comes only from those who affirm the fact, and of this object first" {
  var museum = museum_with(["cat", "dog", "kite"])
  museum.hear(["bo"], "kite", "has the tail")
  museum.hear(["bo"], "cat", "has tail")
  museum.hear(["bo"], "dog", "has a tail")
  expect asked(museum, "kite") == "kite has the tail"
  museum.hear(["bo"], "kite", "has no tail")
  expect asked(museum, "kite") == "kite has tail"
  museum.hear(["bo"], "cat", "has no tail")
  expect asked(museum, "kite") == "kite has a tail"
  museum.hear(["bo"], "dog", "has no tail")
  expect asked(museum, "kite") == "kite has tail"
}

// ## A plain model, from the ticket's words, which calls nothing of the game's

// Each as it's asked, and its denial. Their order differs from that of their Traits.
const model_facts: List<(Text, Text)> = [
  ("is an orange", "is not an orange"),
  ("has tail", "has no tail"),
  ("can fly", "cannot fly"),
  ("is big", "is not big"),
  ("has beak", "has no beak"),
  ("can eat", "cannot eat"),
]

const model_witnesses: List<PlayerName> = ["ann", "bo", "cy", "di"]

// An object, and a fact as it's asked without an article.
type Pair = (Text, Text)

type Model {
  objects: List<Text> = [],  // in alphabetical order
  on_show: Set<Text> = Set(),
  voices: Map<Pair, Map<Text, Bool>> = Map(),
  wordings: Map<Pair, Text> = Map(),
}

fn Model.sides(self, pair: Pair) -> List<Bool> { @voices.get(pair)?.values() else [] }

fn Model.lead(self, pair: Pair) -> Int {
  @sides(pair).sum(holds => if holds { 1 } else { -1 })
}

// What Ann knows.
fn Model.known(self, pair: Pair) -> Bool? {
  lead = @lead(pair)
  if lead.abs() >= 2 { lead > 0 } else { (try @voices.get(pair)).get("ann") }
}

fn Model.may_ask(self, object: Text, fact: Text, named: Text?) -> Bool {
  is_known_elsewhere = @objects.any(other => other != object and @known((other, fact)) is not none)
  (named is none or named == object)
    and @known((object, fact)) is none
    and (not @sides((object, fact)).is_empty()
      or (is_known_elsewhere and (@on_show.has(object) or named == object)))
}

// Everything that she may ask Ann, in order.
fn Model.questions(self, named: Text?) -> List<Pair> {
  var ranked = List<Pair>()
  for object in @objects {
    for (fact, _) in model_facts {
      if @may_ask(object, fact, named) { ranked.push((object, fact)) }
    }
  }

  ranked.sorted()
}

fn Model.worded(self, pair: Pair) -> Text {
  (object, fact) = pair
  source = ([object] + @objects).first_where(it => @sides((it, fact)).has(true))
    else return "{object} {fact}"
  "{object} {@wordings.get((source, fact)) else panic("it was affirmed")}"
}

// The same museum twice, from a random history of voices.
fn random_museum(edit rng: random.Rng, objects: Int, voices: Int) -> (Museum, Model) {
  var museum = Museum(), model = Model {}
  for n in 0..objects {
    museum.add("thing {n}", "donor-{n}", now)
    model.objects.push("thing {n}")
  }

  model.objects.sort()
  facts = rng.between(1, model_facts.size)
  for _ in 0..voices {
    object = rng.choice(model.objects) else break
    (fact, denial) = model_facts[rng.below(facts)]
    holds = rng.chance(0.5)
    for witness in model_witnesses {
      if rng.chance(0.6) { continue }
      wording = fact.replace("has ", ["has ", "has a ", "has the "][rng.below(3)])
      museum.hear([witness], object, if holds { wording } else { denial })
      edit said = model.voices.get_or_insert((object, fact), Map())
      if holds and not said.any((other, side) => side and other != witness) {
        model.wordings[(object, fact)] = wording
      }

      said[witness] = holds
      if model.lead((object, fact)).abs() >= 2 { model.on_show.add(object) }
    }
  }

  (museum, model)
}

test "she asks the model's first question, and has none only when the model hasn't" (seed: u64) {
  var rng = random.new(seed)
  objects = rng.between(0, 12)
  voices = rng.between(0, 4 * objects)
  (museum, model) = random_museum(edit rng, objects, voices)
  named: Text? = if rng.chance(0.3) { rng.choice(model.objects) } else { none }
  expect asked(museum, named)
    == (model.questions(named).first().map(it => model.worded(it)) else "")
}
