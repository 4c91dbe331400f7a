// These tests run the real main on a simulated network, disk and clock.
import random
import tasks
import time
import server/scenarios { checkpoint, move_clock, send_sigterm, set_disk_fault, wait, write_bytes }
import ./scenes/helpers {
  act, asks, comb_is_right, comb_line, comb_riddle, confirm, consult, contributors, credit_news,
  hear, in_line_at, join, just_the_comb, log_in, needs_material, news_after_wait, no_history,
  noted_once, reply_to_wait, restart, riddle_after_wait, sample_answer, say, stock_museum,
  stock_with_kite, with_server,
}
import ./worlds { Hint, Said }

with scenarios

// ## Her past riddles

fn past_line(riddle: Str, answer: Str) -> Text { "  {riddle} Answer: {answer}." }

// Cy has solved the sample museum's first riddle.
fn solve_the_comb() {
  stock_museum()
  join("cy")
  expect news_after_wait("cy") == "* Riddle 1: {comb_riddle}" and act("cy", "answer comb")
}

test "there are no past riddles before anyone has waited, and help lists the command" {
  with_server(() => {
    stock_museum()
    for line in ["history", "history comb", "history unicorn"] {
      expect say("ann", line) == no_history
    }

    expect say("ann", "help").contains("\nhistory [OBJECT] ")
  })
}

test "history refuses a badly formed name as look does" {
  with_server(() => {
    join("ann")
    for name in ["x".repeat(41), "the", "c@t"] {
      expect not act("ann", "history {name}")
      expect say("ann", "history {name}") == say("ann", "look {name}")
    }

    expect say("ann", "history {"x".repeat(40)}") == no_history
  })
}

test "anyone can read a riddle that has ended" {
  with_server(() => {
    solve_the_comb()
    for name in ["ann", "cy", "tia"] {
      for line in ["history", "history The Comb"] { expect consult(name, line) == just_the_comb }
      for line in ["history dog", "history com"] { expect say(name, line) == no_history }
    }
  })
}

test "the history has riddles that were solved or given up, and outlasts a crash" {
  with_server(() => {
    solve_the_comb()
    second = riddle_after_wait("cy")
    expect act("cy", "answer {sample_answer(second)}")
    third = riddle_after_wait("cy")
    expect act("cy", "give up")
    expect second.starts_with("Riddle 2:") and third.starts_with("Riddle 3:")
    lines = [third, second].map(riddle => past_line(riddle, sample_answer(riddle)))
    dog_number = if sample_answer(second) == "dog" { 2 } else { 3 }
    for _ in 0..2 {
      expect consult("ann", "history") == "3 past riddles:\n{lines.join("\n")}\n{comb_line}"
      expect say("ann", "history dog")
        == "1 past riddle:\n  Riddle {dog_number}: I can eat. What am I? Answer: dog."
      restart(["ann"])
    }
  })
}

test "an open riddle is neither listed nor counted, however it later ends" {
  with_server(() => {
    stock_museum()
    _ = news_after_wait("tia")
    expect act("tia", "answer dog")
    for name in ["ann", "tia"] {
      for line in ["history", "history comb"] { expect say(name, line) == no_history }
    }

    expect act("tia", each("answer comb", "answer spoon", "give up"))
    for name in ["ann", "tia"] { expect consult(name, "history") == just_the_comb }
  })
}

test "riddles are listed by number, and not by when they ended" {
  with_server(() => {
    stock_museum()
    _ = news_after_wait("tia")
    second = riddle_after_wait("bo")
    line = past_line(second, sample_answer(second))
    expect act("bo", "give up") and say("bo", "history") == "1 past riddle:\n{line}"
    expect act("tia", "give up") and say("tia", "history") == "2 past riddles:\n{line}\n{comb_line}"
  })
}

test "a past riddle stays when its answer is removed, and when the name is added again" {
  with_server(() => {
    solve_the_comb()
    for name in ["ann", "bo"] {
      expect act(name, "retract comb has teeth") and act(name, "retract comb cannot eat")
    }

    for verb in ["remove", "add"] {
      expect act("ann", "{verb} comb") and say("ann", "history comb") == just_the_comb
    }
  })
}

test "a riddle keeps its words though the museum changes while it's open" {
  with_server(() => {
    stock_museum()
    _ = news_after_wait("tia")
    for name in ["ann", "bo"] { expect act(name, "retract comb has teeth") }
    confirm(["comb has the teeth"])
    expect act("tia", "answer comb") and say("tia", "history comb") == just_the_comb
  })
}

// Cy solves every riddle of a museum where the cat has these parts and the egg has none. Returns
// the lines that the history should have for them, highest number first.
fn solve_cat_and_egg(parts: [Text]) -> List<Text> {
  for name in ["ann", "bo", "cy"] { join(name) }
  for object in ["cat", "egg"] { expect act("ann", "add {object}") }
  for part in parts {
    confirm(["cat has {part}", "egg has no {part.trim_prefix("a ")}"])
  }

  var lines = List<Text>()
  for number in 1..=2 * parts.size {
    riddle = riddle_after_wait("cy")
    answer = if riddle.contains("I have no ") { "egg" } else { "cat" }
    expect riddle.starts_with("Riddle {number}:")
      and say("cy", "answer {answer}").starts_with("Yes")
    lines.push(past_line(riddle, answer))
  }

  lines.reversed()
}

test "a past riddle keeps its words when its fact is reworded" {
  with_server(() => {
    line =
      solve_cat_and_egg(["a tail"]).first_where(it => it.ends_with("cat.")) else panic("no cat")
    expect line.ends_with(": I have a tail. What am I? Answer: cat.")
    for name in ["ann", "bo"] { expect act(name, "retract cat has a tail") }
    confirm(["cat has the tail"])
    expect say("cy", "look cat").contains("Confirmed: cat has the tail")
    expect say("cy", "history cat") == "1 past riddle:\n{line}"
  })
}

test "the history counts every past riddle, and lists the ten with the highest numbers" {
  with_server(() => {
    lines = solve_cat_and_egg(List.filled_by(6, at => "part{at + 1}"))
    expect say("cy", "history") == "12 past riddles:\n{lines[..10].join("\n")}"
    of_cat = lines.filter(line => line.ends_with("Answer: cat."))
    expect of_cat.size == 6 and say("cy", "history cat") == "6 past riddles:\n{of_cat.join("\n")}"
  })
}

test "reading the history changes nothing, in line or with a riddle or a question open" {
  with_server(() => {
    solve_the_comb()
    expect act("ann", "add kite") and consult("tia", "question kite") == asks("kite has teeth")
    for name in ["tia", "bo"] { _ = riddle_after_wait(name) }
    expect news_after_wait("cy") == needs_material

    views = ["museum", "notebook", "scores", "look comb", "riddle", "history"]
    before = views.map(line => say("tia", line))
    for name in ["tia", "cy"] {
      for line in ["history", "history comb"] { expect say(name, line) == just_the_comb }
    }

    expect views.map(line => say("tia", line)) == before
    expect say("tia", "no").starts_with(noted_once("kite has no teeth"))
    expect say("tia", "answer comb").ends_with("You have one more guess.")
    expect say("cy", "wait") == "! You're already in line."
  })
}

test "riddles that end at once each enter the history, and a reader sees whole ones" {
  with_server(() => {
    stock_museum()
    for name in ["cy", "di"] { join(name) }
    _ = news_after_wait("tia")
    second = riddle_after_wait("cy")
    line = past_line(second, sample_answer(second))
    both = "2 past riddles:\n{line}\n{comb_line}"
    lines = [("di", "history"), ("tia", "answer comb"), ("cy", "give up")]
    replies = simulate(only: [], () => tasks.map(lines, ((name, typed)) => say(name, typed)))
    expect [no_history, just_the_comb, "1 past riddle:\n{line}", both].has(replies[0])
    expect say("di", "history") == both
  })
}

// ## A day's riddles

const come_back_tomorrow = "! She has asked you 100 riddles today. Come back after midnight UTC."

// The ball has 21 parts, and each of three other objects lacks 7 of them. That makes 343 riddles,
// and the ball answers them all.
fn stock_many_riddles() {
  for name in ["ann", "bo", "tia"] { join(name) }
  for object in ["ball", "thing 0", "thing 1", "thing 2"] { expect act("ann", "add {object}") }
  for part in 0..21 {
    confirm(["ball has part {part}", "thing {part % 3} has no part {part}"])
  }
}

fn solve_riddles(connection: Str, count: Int) {
  for _ in 0..count {
    expect news_after_wait(connection).starts_with("* Riddle") and act(connection, "answer ball")
  }
}

fn server_time() -> Moment { Moment.from_ms(checkpoint().at) }

test "a player is asked 100 riddles in a day, and more from midnight UTC" {
  with_server(() => {
    stock_many_riddles()
    solve_riddles("tia", 99)
    expect news_after_wait("tia").starts_with("* Riddle 100:")
    expect say("tia", "wait").starts_with("! You already have a riddle.")
    if each(true, false) {
      expect act("tia", "answer ball")
    } else {
      expect act("tia", "give up") and say("tia", "wait").starts_with("! She turned you away.")
      wait(30s)
    }

    expect say("tia", "wait") == come_back_tomorrow
    _ = log_in("tia again", "tia")
    expect say("tia again", "wait") == come_back_tomorrow
    restart(["tia"])
    expect say("tia", "wait") == come_back_tomorrow

    expect act("tia", "vouch ball is round")
    join("di")
    solve_riddles("di", 1)

    move_clock(server_time().round_up(24h) - server_time() - 1s)
    expect say("tia", "wait") == come_back_tomorrow
    wait(1s)
    solve_riddles("tia", 1)
  })
}

test "a riddle counts on the day when it's asked, and not when its traveler got in line" {
  with_server(() => {
    stock_many_riddles()
    join("cy")
    solve_riddles("tia", 100)
    for name in ["ann", "bo"] { expect hear(name).ends_with(credit_news(100)) }
    expect act("ann", "add kite")
    confirm(["kite can fly"])

    move_clock(24h)
    for name in ["tia", "cy"] { expect news_after_wait(name) == needs_material }
    move_clock(-24h)
    confirm(["ball cannot fly"])
    expect hear("cy").starts_with("* Riddle 101:")
    expect say("tia", "wait") == come_back_tomorrow
  })
}

test "however riddles end and the clock moves, each player has exactly 100 for each date" (
  seed: u64,
) {
  set_time_limit(120s)
  with_server(() => {
    var rng = random.new(seed), asked = Map<(Text, time.Date), Int>()
    travelers: List<Text> = ["tia", "cy"]
    stock_many_riddles()
    join("cy")
    solve_riddles("tia", 97)
    asked[("tia", time.date(server_time()))] = 97

    for _ in 0..30 {
      name = travelers[if rng.chance(0.8) { 0 } else { 1 }]
      edit count = asked.get_or_insert((name, time.date(server_time())), 0)
      has_riddle = count < 100
      if has_riddle {
        expect news_after_wait(name).starts_with("* Riddle")
        count += 1
      } else {
        expect say(name, "wait") == come_back_tomorrow
      }

      if rng.chance(0.2) { move_clock(12h * rng.between(-2, 2)) }
      if rng.chance(0.05) { restart(travelers) }
      if has_riddle {
        match rng.below(3) {
          0 => expect act(name, "answer ball")
          1 => expect act(name, "answer thing 0") and act(name, "answer thing 1")
          else => expect act(name, "give up")
        }
      }

      wait(30s)
    }
  })
}

// ## A clock that's set back

const turned_away = "! She turned you away. You may get in line again 30 seconds after that."

const too_new = "! Only its donor may remove an object in its first ten minutes."

fn set_clock(to: Moment) { move_clock(to - server_time()) }

test "a clock that's set back doesn't stretch the 30 seconds, or bring them back for a solver" {
  with_server(() => {
    stock_museum()
    _ = news_after_wait("tia")
    noon = server_time()
    expect act("tia", "give up")
    set_clock(noon - 10s)
    expect say("tia", "wait") == turned_away

    set_clock(noon - each(45s, 2m))
    (place, riddle) = say("tia", "wait").cut('\n')
    expect place == in_line_at(1) and riddle is some(told) and told.starts_with("* Riddle 2:")
    expect say("tia", "answer {sample_answer(riddle else "")}").starts_with("Yes")

    set_clock(noon + each(10s, -1h))
    expect reply_to_wait("tia") == in_line_at(1)
  })
}

test "a clock that's set back doesn't stretch an object's first ten minutes" {
  with_server(() => {
    for name in ["ann", "bo"] { join(name) }
    noon = server_time()
    expect act("ann", "add comb")
    for offset in [9m, -9m] {
      set_clock(noon + offset)
      expect say("bo", "remove comb") == too_new
    }

    set_clock(noon - each(11m, 24h * 365))
    if each(false, true) { restart(["bo"]) }
    expect say("bo", "remove comb") == "Removed comb."
  })
}

test "however the clock moves, only a traveler who has just been turned away is kept out" (
  seed: u64,
) {
  set_time_limit(120s)
  with_server(() => {
    var rng = random.new(seed), turned_away_at: Moment? = none
    stock_many_riddles()
    noon = server_time()
    for _ in 0..30 {
      // Steps of 7 s keep clear of the delay's ends, since each command takes a moment.
      now = noon + 7s * rng.between(-6, 6) + if rng.chance(0.2) { 24h * 365 } else { 0s }
      if rng.chance(0.05) { restart(["tia"]) }
      set_clock(now)
      if turned_away_at is some(then) and then - 30s < now < then + 30s {
        expect say("tia", "wait") == turned_away
        continue
      }

      expect news_after_wait("tia").starts_with("* Riddle")
      ending = rng.below(3)
      turned_away_at = if ending == 0 { none } else { some(now) }
      match ending {
        0 => expect act("tia", "answer ball")
        1 => expect act("tia", "answer thing 0") and act("tia", "answer thing 1")
        else => expect act("tia", "give up")
      }
    }
  })
}

// ## Failures

// These run many times, each with a different fault inside `simulate`: a crash, a power loss, a
// full disk or a failed sync, at each write and sync in turn.
test "whatever fails, a riddle that was heard stays with its traveler and isn't asked again" {
  with_server(() => {
    stock_museum()
    heard = simulate(() => say("tia", "wait") + hear("tia"))

    restart()
    has_riddle = log_in("tia again", "tia").contains(comb_riddle)
    expect has_riddle or not heard.contains("Riddle")

    join("cy")
    expect news_after_wait("cy").contains(comb_riddle) == not has_riddle
    expect act("cy", "give up") and act("tia again", "give up") == has_riddle
    expect say("cy", "scores").contains(if has_riddle { "ann 2, bo 2" } else { "ann 1, bo 1" })
  })
}

test "whatever fails, an answer earns its passage once, and a confirmed one is kept" {
  with_server(() => {
    stock_museum()
    _ = news_after_wait("tia")
    reply = simulate(() => say("tia", "answer comb"))

    restart()
    is_open = log_in("tia again", "tia").contains(comb_riddle)
    expect not (is_open and reply == comb_is_right)
    if is_open { expect say("tia again", "answer comb") == comb_is_right }
    expect say("tia again", "scores").ends_with("You have 1 passage and 0 credit.")
  })
}

test "whatever fails, credit comes once, and only with the end of its riddle" {
  with_server(() => {
    stock_museum()
    _ = news_after_wait("tia")
    _ = say("tia", "answer dog")
    ending = each("answer comb", "answer spoon", "give up")
    _ = simulate(() => say("tia", ending))

    restart(["tia"])
    if act("tia", "riddle") {
      expect contributors("tia") == "nobody yet" and act("tia", ending)
    }

    expect contributors("tia") == "ann 1, bo 1"
  })
}

test "whatever fails, a riddle is in the history exactly when it has ended" {
  with_server(() => {
    stock_museum()
    _ = news_after_wait("tia")
    ending = each("answer comb", "give up")
    reply = simulate(() => say("tia", ending))

    restart(["tia"])
    if act("tia", "riddle") {
      expect not reply.contains("comb")
      for line in ["history", "history comb"] { expect say("tia", line) == no_history }
      expect act("tia", ending)
    }

    for line in ["history", "history comb"] { expect say("tia", line) == just_the_comb }
  })
}

test "whatever fails, a guess that she called wrong isn't given back" {
  with_server(() => {
    stock_museum()
    _ = news_after_wait("tia")
    reply = simulate(() => say("tia", "answer dog"))

    restart()
    expect log_in("tia again", "tia").contains(comb_riddle)
    is_last_guess = say("tia again", "answer spoon").ends_with("She turns you away.")
    expect is_last_guess or not reply.contains("No:")
  })
}

test "whatever fails, a yes that she noted is kept" {
  with_server(() => {
    stock_with_kite()
    _ = say("cy", "question kite")
    reply = simulate(() => say("cy", "yes"))

    restart(["cy"])
    is_kept = say("cy", "look kite").contains("kite has teeth (1 for, 0 against")
    expect is_kept or not reply.contains("Noted.")
    expect say("cy", "question kite")
      == asks(if is_kept { "kite can eat" } else { "kite has teeth" })
  })
}

test "a riddle that goes stale while it waits to be saved isn't asked" {
  with_server(() => {
    stock_museum()
    expect act("ann", "add saw") and act("bo", "vouch saw is sharp")
    set_disk_fault(:slow(1s))

    // The sphinx sees only what's on disk, so she composes a riddle without the saw.
    _ = write_bytes("ann", "vouch saw is sharp\n", 100ms)
    _ = say("tia", "wait")
    wait(10s)
    expect say("tia", "riddle").ends_with("! You have no riddle. To get one, type: wait")
  })
}

test "a shutdown says goodbye to those in line, and doesn't wait for them" {
  with_server(() => {
    join("tia")
    expect news_after_wait("tia") == needs_material
    since = checkpoint()
    send_sigterm()
    expect since.exit_codes() == [0] and checkpoint().at - since.at < 3_000
    expect hear("tia") == "! The gate is closing. Come back later."
  })
}

// ## A whole game against a plain model

const witnesses: List<Text> = ["ann", "bo", "cy"]

const model_traits = 3

// For each object in the museum or the storeroom, what each witness says of each trait.
type Votes = Map<Int, Map<(Int, Text), Bool>>

fn said_in(votes: Map<(Int, Text), Bool>, column: Int, among: [Text] = witnesses) -> Said {
  lead = among.sum(name => match votes.get((column, name)) {
    some(true) => 1
    some(false) => -1
    none => 0
  })

  if lead >= 2 { :yes } else if lead <= -2 { :no } else { :nothing }
}

// Each fair riddle's clues, in order, and its answer.
fn fair_riddles(votes: Votes, on_show: Set<Int>) -> Map<List<Hint>, Int> {
  var museum = copy votes
  museum.retain((object, _) => on_show.has(object))
  world = museum.values().map(row => List.filled_by(model_traits, column => said_in(row, column)))
  var found = Map<List<Hint>, Int>()
  for at, object in museum.keys() {
    for hints in worlds.hint_sets(world[at]) {
      if worlds.is_good_riddle(world, at, hints) { found[hints] = object }
    }
  }

  found
}

fn hints_in(riddle: Str) -> List<Hint> {
  var hints = List<Hint>()
  for column in 0..model_traits {
    if riddle.contains("I have part {column}") { hints.push((column, :yes)) }
    if riddle.contains("I have no part {column}") { hints.push((column, :no)) }
  }

  hints
}

fn edit_museum(edit votes: Votes, edit rng: random.Rng) {
  object = rng.below(4)
  column = rng.below(model_traits)
  holds = rng.chance(0.5)
  statement = "thing {object} {if holds { "has" } else { "has no" }} part {column}"
  edit row = votes.get(object) else {
    expect act("ann", "add thing {object}")
    votes[object] = Map()
    return
  }

  match rng.below(8) {
    0 => {
      is_blank = every it in 0..model_traits {
        said_in(row, it) is :nothing and said_in(row, it, among: ["bo", "cy"]) is :nothing
      }

      expect act("ann", "remove thing {object}") == is_blank
      if is_blank { votes.swap_remove(object) }
    }
    1 => {
      has_vouched = row.get((column, "bo")) == holds
      expect act("bo", "retract {statement}") == has_vouched
      if has_vouched { row.swap_remove((column, "bo")) }
    }
    else => for witness in witnesses {
      if rng.chance(0.2) { continue }
      expect act(witness, "vouch {statement}")
      row[(column, witness)] = holds
    }
  }
}

// An object enters the museum with its first confirmed fact, and stays until it's removed.
fn update_show(edit on_show: Set<Int>, votes: Votes) {
  on_show.retain(object => votes.has(object))
  for object, row in votes {
    if any column in 0..model_traits { said_in(row, column) is not :nothing } {
      on_show.add(object)
    }
  }
}

test "she asks a fair, new riddle whenever there is one, as the museum changes" (seed: u64) {
  set_time_limit(120s)
  with_server(() => {
    var rng = random.new(seed), votes: Votes = Map()
    var on_show = Set<Int>(), asked = Set<List<Hint>>()
    for name in witnesses + ["tia"] { join(name) }
    for round in 1..=15 {
      for _ in 0..3 {
        edit_museum(edit votes, edit rng)
        update_show(edit on_show, votes)
      }

      if round == 10 { restart(witnesses + ["tia"]) }

      fair = fair_riddles(votes, on_show)
      heard = news_after_wait("tia")
      if asked.has_all(Set.of(fair.keys())) {
        expect heard == needs_material and act("tia", "leave")
      } else {
        expect fair.get(hints_in(heard)) is some(answer)
          and asked.add(hints_in(heard))
          and say("tia", "answer thing {answer}").starts_with("Yes")
      }
    }
  })
}
