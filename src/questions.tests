import random
import ./clues
import ./words

const now = Moment.epoch()

fn parsed(fact: Str) -> WordedClue { clues.parse(words.split(fact)) else panic("it's a fact") }

// What she asks Ann, as in "kite has teeth", or "" if there's nothing.
fn asked(museum: Museum, named: ObjectName? = none, skips: Skips = Map()) -> Text {
  question = choose(museum, "ann", named, skips) else return ""
  text(question).trim_prefix("Is it true that ").trim_suffix("? Type: yes, no or skip")
}

fn museum_with(objects: [ObjectName]) -> Museum {
  var museum = Museum()
  for object in objects { museum.add(object, "ann", now) }
  museum
}

fn Museum.hear(edit self, witnesses: [PlayerName], object: ObjectName, fact: Str) {
  for witness in witnesses { _ = @vouch(object, parsed(fact), witness) }
}

test "she asks nothing more of an object once the player has 100 facts about it" {
  var museum = museum_with(["comb", "dog"])
  for part in 0..99 { museum.hear(["ann", "bo"], "dog", "has part {part}") }
  if each(true, false) {
    museum.hear(["cy"], "dog", "can swim")
  } else {
    museum.hear(["ann"], "comb", "cannot swim")
  }

  expect asked(museum, "dog") == "dog can swim"
  museum.hear(["ann"], "dog", "has part 99")
  expect asked(museum, "dog") == ""
}

test "of an object with 300 facts, she asks only those" {
  var museum = museum_with(["comb", "dog"])
  for part in 0..299 {
    museum.hear(["a{part / 100}", "b{part / 100}"], "dog", "has part {part}")
  }

  museum.hear(["ann"], "comb", "cannot swim")
  expect asked(museum, "dog") == "dog can swim"
  museum.hear(["bo"], "dog", "is loyal")
  expect asked(museum, "dog") == "dog is loyal"
  museum.hear(["cy"], "dog", "is loyal")
  expect asked(museum, "dog") == ""
}

test "an article comes only from those who affirm the fact, and of this object first" {
  var museum = museum_with(["cat", "dog", "kite"])
  museum.hear(["bo"], "kite", "has the tail")
  museum.hear(["bo"], "cat", "has tail")
  museum.hear(["bo"], "dog", "has a tail")
  expect asked(museum, "kite") == "kite has the tail"
  museum.hear(["bo"], "kite", "has no tail")
  expect asked(museum, "kite") == "kite has tail"
  museum.hear(["bo"], "cat", "has no tail")
  expect asked(museum, "kite") == "kite has a tail"
  museum.hear(["bo"], "dog", "has no tail")
  expect asked(museum, "kite") == "kite has tail"
}

// ## A plain model of "Her questions" in NOTES.md, which calls nothing of the game's

// Their alphabetical order differs from that of their Traits.
const model_facts: List<Text> = [
  "is an orange", "has tail", "can fly", "is big", "has beak", "can eat",
]

const model_witnesses: List<PlayerName> = ["ann", "bo", "cy", "di"]

// An object, and a fact as it's asked without an article.
type Pair = (Text, Text)

type Model {
  objects: List<Text> = [],  // in alphabetical order
  on_show: Set<Text> = Set(),
  voices: Map<Pair, Map<Text, Bool>> = Map(),
  wordings: Map<Pair, Text> = Map(),
  skipped: Set<Pair> = Set(),
}

fn Model.sides(self, pair: Pair) -> List<Bool> { @voices.get(pair)?.values() else [] }

fn Model.lead(self, pair: Pair) -> Int {
  @sides(pair).sum(holds => if holds { 1 } else { -1 })
}

// What Ann knows.
fn Model.known(self, pair: Pair) -> Bool? {
  lead = @lead(pair)
  if lead.abs() >= 2 { lead > 0 } else { (try @voices.get(pair)).get("ann") }
}

fn Model.may_ask(self, object: Text, fact: Text, named: Text?) -> Bool {
  is_known_elsewhere = @objects.any(other => other != object and @known((other, fact)) is not none)
  (named is none or named == object)
    and @known((object, fact)) is none
    and not @skipped.has((object, fact))
    and (not @sides((object, fact)).is_empty()
      or (is_known_elsewhere and (@on_show.has(object) or named == object)))
}

fn Model.lookalikes(self, object: Text) -> List<Text> {
  @objects.filter(
    other => other != object and model_facts.all(fact => {
      (@known((object, fact)), @known((other, fact))) is (none, _) | (_, none)
        or @known((object, fact)) == @known((other, fact))
    })
  )
}

// Everything that she may ask Ann, in order.
fn Model.questions(self, named: Text?) -> List<Pair> {
  var ranked = List<(List<Int>, Pair)>()
  for object in @objects {
    lookalikes = @lookalikes(object)
    for fact in model_facts {
      if not @may_ask(object, fact, named) { continue }
      merits: List<Int> = [
        Int(@lead((object, fact)).abs() == 1),
        lookalikes.count(other => @known((other, fact)) == true),
        lookalikes.count(other => @known((other, fact)) == false),
        lookalikes.size,
      ]
      ranked.push((merits.map(merit => -merit), (object, fact)))
    }
  }

  ranked.sorted().map(((_, pair)) => pair)
}

fn Model.worded(self, pair: Pair) -> Text {
  (object, fact) = pair
  source = ([object] + @objects).first_where(it => @sides((it, fact)).has(true))
    else return "{object} {fact}"
  "{object} {@wordings.get((source, fact)) else panic("it was affirmed")}"
}

// Gives the museum and its model the same voice.
fn speak(
  edit museum: Museum,
  edit model: Model,
  witness: Text,
  pair: Pair,
  holds: Bool,
  article: Str,
) {
  (object, fact) = pair
  (verb, rest) = fact.cut(' ')
  wording = fact.replace("has ", "has {article}")
  denial = "{verb} {if verb == "has" { "no" } else { "not" }} {rest else ""}"
  museum.hear([witness], object, if holds { wording } else { denial })

  edit said = model.voices.get_or_insert(pair, Map())
  if holds and not said.any((other, side) => side and other != witness) {
    model.wordings[pair] = wording
  }

  said[witness] = holds
  if model.lead(pair).abs() >= 2 { model.on_show.add(object) }
}

// The same museum twice, from a random history of voices.
fn random_museum(edit rng: random.Rng, objects: Int, voices: Int) -> (Museum, Model) {
  var museum = Museum(), model = Model {}
  for n in 0..objects {
    museum.add("thing {n}", "donor-{n}", now)
    model.objects.push("thing {n}")
  }

  model.objects.sort()
  facts = rng.between(1, model_facts.size)
  for _ in 0..voices {
    object = rng.choice(model.objects) else break
    fact = model_facts[rng.below(facts)]
    holds = rng.chance(0.5)
    for witness in model_witnesses {
      if rng.chance(0.6) { continue }
      article = ["", "a ", "the "][rng.below(3)]
      speak(edit museum, edit model, witness, (object, fact), holds, article)
    }
  }

  (museum, model)
}

// Ann answers or skips each question at random, until there are none or she's had enough.
fn expect_model_questions(edit rng: random.Rng, objects: Int) {
  voices = rng.between(0, 4 * objects)
  var (museum, model) = random_museum(edit rng, objects, voices)
  named: Text? = if rng.chance(0.3) { rng.choice(model.objects) } else { none }
  var skips: Skips = Map()
  for _ in 0..40 {
    pair = model.questions(named).first() else break
    expect asked(museum, named, skips) == model.worded(pair)
    if rng.chance(0.5) {
      speak(edit museum, edit model, "ann", pair, rng.chance(0.5), "")
    } else {
      skips.get_or_insert(pair.0, Set()).add(parsed(pair.1).clue.about)
      model.skipped.add(pair)
    }
  }

  expect (asked(museum, named, skips) == "") == model.questions(named).is_empty()
}

test "she asks the model's first question, and has none only when the model hasn't" (seed: u64) {
  var rng = random.new(seed)
  objects = rng.between(0, 12)
  expect_model_questions(edit rng, objects)
}

// A BitSet has 64 objects to a word.
test "so she does among more than 64 objects" {
  var rng = random.new(each(1, 2))
  expect_model_questions(edit rng, each(64, 65, 130))
}
