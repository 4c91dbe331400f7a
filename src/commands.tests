// These tests type statements that are made of the words that she reads specially.
import random
import ./clues
import ./words

const now = Moment.epoch()

fn game_with(objects: [Text]) -> State {
  var state = State()
  for object in objects { state.museum.add(object, "ann", now) }
  state
}

// The reply to a command, even if it's a refusal.
fn reply_to(edit state: State, player: PlayerName, typed: Str) -> Text {
  {
    :command(command) = protocol.parse(typed) else panic("not a command")
    run(edit state, player, command, now)
  } catch refusal {
    "! {refusal.message}"
  }
}

// The reply to a first fact about a fish.
fn noted(fact: Str) -> Text {
  var state = game_with(["fish"])
  reply_to(edit state, "ann", "vouch fish {fact}")
}

const denials: List<Text> = ["does not have", "do not have", "doesn't have", "don't have"]
const other_words: List<Text> = ["has", "have", "has no", "have no", "can", "is", "not", "a", "fin"]

test "an \"any\" straight after a denial of having makes no difference" {
  start = each("", "is one that", "has fins but", "can't say i")
  denial = each(denials)
  part = "{each(other_words + [""])} {each("", "fin", "any fin", "x".repeat(40))}"
  if words.split(part).first() == "any" { return }  // The next test has two in a row.
  reply = noted("{start} {denial} any {part}")
  expect reply == noted("{start} {denial} {part}")
  if start == "" and reply.starts_with("Noted.") { expect reply == noted("has no {part}") }
}

test "an \"any\" anywhere else is part of the fact" {
  opening = each(other_words + denials.map(denial => "{denial} any"))
  rest = "{each(other_words + [""])} any {each("fin", "any", "")}"
  reply = noted("{opening} {rest}")
  if reply.starts_with("Noted.") { expect reply.count("any") == rest.count("any") }
}

expect noted("doesn't have anything").contains("fish has no anything")

// With these, a line can have several readings.
const tricky_names: List<Text> = ["tin", "tin can", "tin does not", "tin doesn't have any", "any"]

fn random_fact(edit rng: random.Rng) -> Text {
  choices = other_words + denials.map(denial => "{denial} any") + ["any", "don't have"]
  List.filled_by(rng.between(1, 4), _ => choices[rng.below(choices.size)]).join(" ")
}

test "whatever is vouched for can be retracted, as it was typed or as it's shown" (seed: u64) {
  var rng = random.new(seed)
  var state = game_with(tricky_names.filter(_ => rng.chance(0.6)))
  for _ in 0..50 {
    typed = "{tricky_names[rng.below(tricky_names.size)]} {random_fact(edit rng)}"
    reply = reply_to(edit state, "ann", "vouch {typed}")
    shown = (reply.strip_prefix("Noted. Unconfirmed: ") else continue).cut('(').0
    words_used = if rng.chance(0.5) { typed } else { shown }
    expect reply_to(edit state, "ann", "retract {words_used}") == "Retracted."
    expect state.museum.facts.size() == 0
  }
}

test "a fact that was saved with its \"any\" can be vouched for and retracted as it's shown" (
  seed: u64,
) {
  var rng = random.new(seed)
  for object in tricky_names {
    for _ in 0..10 {
      // This is how an earlier build read a fact.
      said = clues.parse(words.split(random_fact(edit rng))) else continue
      var state = game_with([object])
      _ = state.museum.vouch(object, said, "ann")

      shown = "{object} {said.in_third_person()}"
      expect reply_to(edit state, "bo", "vouch {shown}")
        == "Noted. Confirmed: {shown} (2 for, 0 against)."
      expect reply_to(edit state, "bo", "retract {shown}").starts_with("Retracted. Unconfirmed:")
      expect reply_to(edit state, "ann", "retract {shown}") == "Retracted."
    }
  }
}
