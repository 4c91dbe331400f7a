// These tests break each rule in `State.rules` on purpose, which the commands never do, and change
// secrets behind the players' backs.
import ./commands
import ./news
import ./protocol
import ./queries
import ./questions
import ./visits { visit_of }
import ./waiting
import ./worlds

const now = Moment.epoch()

fn riddle(answer: Int, hints: [worlds.Hint]) -> Riddle { worlds.riddle_of(answer, hints) }

// Everyone who stocked the museum is a player, and so is Ann. The traveler is in line.
fn new_game(world: worlds.World, traveler: PlayerName) -> State {
  var state = State { museum: worlds.museum_of(world) }
  state.add_player("ann", "hash")
  for object in 0..world.size { state.add_player("donor-{object}", "hash") }
  for column in 0..world[0].size {
    for witness in 0..3 { state.add_player("witness-{column}-{witness}", "hash") }
  }

  state.line.join(visit_of(traveler))
  state
}

// Ann has solved one riddle, and is in line for another.
fn game() -> State {
  var state = new_game(worlds.drawn(["yn", "yy", "nn"]), "ann")
  expect state.ask(riddle(0, [(0, :yes), (1, :no)]), now)
  expect state.guess("ann", worlds.name_of(0), now) is :passed
  state.line.join(visit_of("ann"))
  state
}

// Ann has been asked her second riddle, whose answer is object 1.
fn game_with_open_riddle() -> State {
  var state = game()
  expect state.ask(riddle(1, [(1, :yes)]), now)
  state
}

fn broken_by(make_edit: fn(edit State)) -> Text? { broken_from(game(), make_edit) }

// Returns the name of the first rule that the edit breaks.
fn broken_from(before: State, make_edit: fn(edit State)) -> Text? {
  var after = copy before, tx = saved_state.fake_tx("", now)
  make_edit(edit after)
  saved_state.run_rules(before, after, edit tx)
  tx.broken_rule.map(rule => "{rule.text()}")
}

// Gives Ann a riddle without going through `ask`.
fn State.force(edit self, forced: Riddle) {
  trial = Trial { number: 2, riddle: forced, recital: "", museum_revision: 0 }
  expect @players.update("ann", player => player.begin_trial(trial))
}

test "a traveler can't be given a riddle that's unrecorded, used or unfair" {
  fresh = riddle(1, [(1, :yes)])
  rule = "a traveler's riddle is fair, new and recorded"
  expect broken_by(state => { expect state.ask(fresh, now) }) is none
  expect broken_by(state => state.force(fresh)) == rule
  expect broken_by(state => state.force(riddle(0, [(1, :no), (0, :yes)]))) == rule
  expect rule == broken_by(state => {
    expect state.ask(fresh, now)
    _ = state.museum.retract(worlds.name_of(0), worlds.clue(1, false), "witness-1-0")
  })
}

// Changes a copy of Ann's trial, and gives it to this player in place of their record.
fn State.alter_trial(edit self, name: PlayerName, alter: fn(edit Trial)) {
  var trial = @player("ann").open_trial(), player = game().player(name)
  alter(edit trial)
  player.begin_trial(trial)
  @players.put(name, player)
}

test "one riddle can't go to two travelers, or start with the wrong guesses, number or revision" {
  broken = broken_by(state => {
    expect state.ask(riddle(1, [(1, :yes)]), now)
    match each(0..4) {
      0 => state.alter_trial("donor-2", _ => {})
      1 => state.alter_trial("ann", trial => { trial.is_last_guess = true })
      2 => state.alter_trial("ann", trial => { trial.number -= 1 })
      else => state.alter_trial("ann", trial => { trial.museum_revision -= 1 })
    }
  })

  expect broken == "a riddle goes to the first in line, with two guesses"
}

test "a riddle's text can't drop, add, repeat or reverse a clue" {
  recital = each(
    "",
    "I have part 0. What am I?",
    "I have no part 1. What am I?",
    "I have part 1 and I have part 0. What am I?",
    "I have part 1 and I have part 1. What am I?",
  )
  broken = broken_by(state => {
    expect state.ask(riddle(1, [(1, :yes)]), now)
    state.alter_trial("ann", trial => { trial.recital = recital })
  })

  expect broken == "a riddle's text says exactly its clues"
}

test "she won't ask a riddle that was composed before an object entered the museum" {
  var state = game()
  worlds.add_on_show(edit state.museum, "saw", "ann")
  expect not state.ask(riddle(1, [(1, :yes)]), now)
  expect state.line.first() == "ann" and state.archive.asked.size() == 1
}

test "the archive and players' earnings can't be lost" {
  expect broken_by(state => { state.archive = Archive() }) == "she never forgets a riddle"

  rule = "nobody loses a passage or a credit"
  expect broken_by(state => state.players.put(each("ann", "donor-0"), Player("hash"))) == rule
  expect broken_by(state => state.players.remove("ann")) == rule
}

test "a passage can't be had without a riddle" {
  var solver = game_with_open_riddle().player("ann")
  expect solver.guess(worlds.name_of(1), now) is :passed
  expect broken_by(state => state.players.put(each("ann", "newcomer"), solver))
    == "a passage is earned only by solving a riddle"
}

test "an open riddle can end, but it can't vanish" {
  open = game_with_open_riddle()
  expect broken_from(open, state => { _ = state.guess("ann", worlds.name_of(each(0..3)), now) })
    is none
  expect broken_from(open, state => state.give_up("ann", now)) is none
  expect broken_from(open, state => state.players.put("ann", game().player("ann")))
    == "an open riddle stays as it was asked until it ends"
}

test "the museum can't go back to an earlier revision" {
  expect broken_by(state => { state.museum = Museum() })
    == "the museum's revision rises with its material"
}

test "a riddle can't go uncounted or over the day's limit, and a count can't be forgotten" {
  broken = broken_by(state => {
    counted = copy state.tally
    expect state.ask(riddle(1, [(1, :yes)]), now)
    if each(true, false) {
      state.tally = counted
    } else {
      for _ in 2..101 { state.tally.count_riddle("ann", now) }
    }
  })

  rule = "nobody is asked more than 100 riddles in a day"
  expect broken == rule
  expect broken_by(state => { state.tally = Tally() }) == rule
}

test "a past riddle can't be lost" {
  expect broken_by(state => { state.history = History() }) == "a past riddle never changes"
}

test "a riddle that ends can't be left out of the history, or go in with anything changed" {
  broken = broken_from(game_with_open_riddle(), state => {
    var trial = state.player("ann").open_trial(), history = copy state.history
    state.give_up("ann", now)
    match each(0..4) {
      0 => {}
      1 => history.record(Trial { ..trial, number: 3 })
      2 => history.record(Trial { ..trial, recital: "I have a part 1. What am I?" })
      else => history.record(Trial { ..trial, riddle: riddle(0, [(1, :yes)]) })
    }

    state.history = history
  })

  expect broken == "a riddle that ends enters the history as it was asked"
}

test "there's room for 10,000 players" {
  var state = State {}
  for n in 0..10_000 { state.add_player("player-{n}", "hash") }
  expect state.add_player("ann", "hash") fails :too_many_players
}

// ## Secrets

// Bo is a bystander whose password has this hash, and Ann's open riddle has this answer.
fn game_with_secrets(hash: Str, answer: Int) -> State {
  var state = game_with_open_riddle()
  state.add_player("bo", hash)
  state.museum.add("saw", "bo", now)
  state.alter_trial("ann", trial => { trial.riddle = riddle(answer, [(1, :yes)]) })
  state
}

// The reply to a line, even if it's a refusal, and then the news.
fn told(state: State, player: PlayerName, typed: Str) -> Text {
  var draft = copy state
  reply = match protocol.parse(typed) {
    :query(query) => queries.run(draft, player, query)
    :command(command) => commands.run(edit draft, player, command, now)
    :waiting(command) => waiting.run(edit draft, visit_of(player), command, now)
    :question(named) => questions.text(questions.choose(draft.museum, player, named, Map()))
    :yes_or_no(holds) => if questions.choose(draft.museum, player, none, Map()) is some(question) {
      commands.answer_question(edit draft, player, question, holds, now)
    } else {
      ""
    }
    :skip | :nothing | :quit => ""
  } catch refusal {
    "! {refusal.message}"
  }

  "{reply}\n{news.report(draft, visit_of(player), news.News { credit: 0 })}"
}

const lines_to_try: List<Text> = [
  "help",
  "riddle",
  "museum",
  "scores",
  "notebook",
  "notebook 9",
  "history",
  "history object 000",
  "history object 001",
  "wait",
  "leave",
  "give up",
  "look object 000",
  "look object 001",
  "look saw",
  "add comb",
  "add object 001",
  "remove saw",
  "remove object 001",
  "vouch object 001 has no part 1",
  "retract object 001 has part 1",
  "question",
  "question object 001",
  "question saw",
  "yes",
  "no",
  "answer object 000",
  "answer object 001",
  "answer object 002",
  "answer saw",
  "answer yeti",
]

test "nothing that's said depends on a password's hash, or on the answer to an open riddle" {
  for player in ["ann", "bo", "witness-1-0"] {
    for typed in lines_to_try {
      said = told(game_with_secrets("one hash", 1), player, typed)
      expect said == told(game_with_secrets("another hash", 1), player, typed)

      // Ann learns the answer only by naming it or giving up, since she has a guess to spare.
      may_learn =
        player == "ann" and typed[..] is "answer object 000" | "answer object 001" | "give up"
      expect may_learn == (said != told(game_with_secrets("one hash", 0), player, typed))
    }
  }
}

// The test above swaps the answer afterwards, so it can't see a trace that asking leaves.
test "whichever riddle she asks, nothing that's said differs but its text" (seed: u64) {
  world = worlds.random_world(seed)
  var transcripts = Set<Text>()
  for (answer, hints) in worlds.good_riddles(world) {
    var state = new_game(world, "donor-0"), transcript = ""
    expect state.ask(riddle(answer, hints), now)
    for player in ["donor-0", "donor-1", "witness-0-0"] {
      for typed in lines_to_try {
        may_learn =
          player == "donor-0" and (typed.starts_with("answer object") or typed == "give up")
        if not may_learn { transcript.add(told(state, player, typed)) }
      }
    }

    transcripts.add(transcript.replace(state.player("donor-0").open_trial().recital, ""))
  }

  expect transcripts.size <= 1
}
