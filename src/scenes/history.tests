// Her past riddles.
import tasks
import server/scenarios
import ./helpers {
  act, asks, comb_line, comb_riddle, confirm, consult, join, just_the_comb, needs_material,
  news_after_wait, no_history, noted_once, restart, riddle_after_wait, sample_answer, say,
  stock_museum, with_server,
}

with scenarios

fn past_line(riddle: Str, answer: Str) -> Text { "  {riddle} Answer: {answer}." }

// Cy has solved the sample museum's first riddle.
fn solve_the_comb() {
  stock_museum()
  join("cy")
  expect news_after_wait("cy") == "* Riddle 1: {comb_riddle}" and act("cy", "answer comb")
}

// Cy solves every riddle of a museum where the cat has these parts and the egg has none. Returns
// the lines that the history should have for them, highest number first.
fn solve_cat_and_egg(parts: [Text]) -> List<Text> {
  for name in ["ann", "bo", "cy"] { join(name) }
  for object in ["cat", "egg"] { expect act("ann", "add {object}") }
  for part in parts {
    confirm(["cat has {part}", "egg has no {part.trim_prefix("a ")}"])
  }

  var lines = List<Text>()
  for number in 1..=2 * parts.size {
    riddle = riddle_after_wait("cy")
    answer = if riddle.contains("I have no ") { "egg" } else { "cat" }
    expect riddle.starts_with("Riddle {number}:")
      and say("cy", "answer {answer}").starts_with("Yes")
    lines.push(past_line(riddle, answer))
  }

  lines.reversed()
}

test "there are no past riddles before anyone has waited, and help lists the command" {
  with_server(() => {
    stock_museum()
    for line in ["history", "history comb", "history unicorn"] {
      expect say("ann", line) == no_history
    }

    expect say("ann", "help").contains("\nhistory [OBJECT] ")
  })
}

test "history refuses a badly formed name as look does" {
  with_server(() => {
    join("ann")
    for name in ["x".repeat(41), "the", "c@t"] {
      expect not act("ann", "history {name}")
      expect say("ann", "history {name}") == say("ann", "look {name}")
    }

    expect say("ann", "history {"x".repeat(40)}") == no_history
  })
}

test "anyone can read a riddle that has ended" {
  with_server(() => {
    solve_the_comb()
    for name in ["ann", "cy", "tia"] {
      for line in ["history", "history The Comb"] { expect consult(name, line) == just_the_comb }
      for line in ["history dog", "history com"] { expect say(name, line) == no_history }
    }
  })
}

test "the history has riddles that were solved or given up, and outlasts a crash" {
  with_server(() => {
    solve_the_comb()
    second = riddle_after_wait("cy")
    expect act("cy", "answer {sample_answer(second)}")
    third = riddle_after_wait("cy")
    expect act("cy", "give up")
    expect second.starts_with("Riddle 2:") and third.starts_with("Riddle 3:")
    lines = [third, second].map(riddle => past_line(riddle, sample_answer(riddle)))
    dog_number = if sample_answer(second) == "dog" { 2 } else { 3 }
    for _ in 0..2 {
      expect consult("ann", "history") == "3 past riddles:\n{lines.join("\n")}\n{comb_line}"
      expect say("ann", "history dog")
        == "1 past riddle:\n  Riddle {dog_number}: I can eat. What am I? Answer: dog."
      restart(["ann"])
    }
  })
}

test "an open riddle is neither listed nor counted, however it later ends" {
  with_server(() => {
    stock_museum()
    _ = news_after_wait("tia")
    expect act("tia", "answer dog")
    for name in ["ann", "tia"] {
      for line in ["history", "history comb"] { expect say(name, line) == no_history }
    }

    expect act("tia", each("answer comb", "answer spoon", "give up"))
    for name in ["ann", "tia"] { expect consult(name, "history") == just_the_comb }
  })
}

test "riddles are listed by number, and not by when they ended" {
  with_server(() => {
    stock_museum()
    _ = news_after_wait("tia")
    second = riddle_after_wait("bo")
    line = past_line(second, sample_answer(second))
    expect act("bo", "give up") and say("bo", "history") == "1 past riddle:\n{line}"
    expect act("tia", "give up") and say("tia", "history") == "2 past riddles:\n{line}\n{comb_line}"
  })
}

test "a past riddle stays when its answer is removed, and when the name is added again" {
  with_server(() => {
    solve_the_comb()
    for name in ["ann", "bo"] {
      expect act(name, "retract comb has teeth") and act(name, "retract comb cannot eat")
    }

    for verb in ["remove", "add"] {
      expect act("ann", "{verb} comb") and say("ann", "history comb") == just_the_comb
    }
  })
}

test "a riddle keeps its words though the museum changes while it's open" {
  with_server(() => {
    stock_museum()
    _ = news_after_wait("tia")
    for name in ["ann", "bo"] { expect act(name, "retract comb has teeth") }
    confirm(["comb has the teeth"])
    expect act("tia", "answer comb") and say("tia", "history comb") == just_the_comb
  })
}

test "a past riddle keeps its words when its fact is reworded" {
  with_server(() => {
    line =
      solve_cat_and_egg(["a tail"]).first_where(it => it.ends_with("cat.")) else panic("no cat")
    expect line.ends_with(": I have a tail. What am I? Answer: cat.")
    for name in ["ann", "bo"] { expect act(name, "retract cat has a tail") }
    confirm(["cat has the tail"])
    expect say("cy", "look cat").contains("Confirmed: cat has the tail")
    expect say("cy", "history cat") == "1 past riddle:\n{line}"
  })
}

test "the history counts every past riddle, and lists the ten with the highest numbers" {
  with_server(() => {
    lines = solve_cat_and_egg(List.filled_by(6, at => "part{at + 1}"))
    expect say("cy", "history") == "12 past riddles:\n{lines[..10].join("\n")}"
    of_cat = lines.filter(line => line.ends_with("Answer: cat."))
    expect of_cat.size == 6 and say("cy", "history cat") == "6 past riddles:\n{of_cat.join("\n")}"
  })
}

test "reading the history changes nothing, in line or with a riddle or a question open" {
  with_server(() => {
    solve_the_comb()
    expect act("ann", "add kite") and consult("tia", "question kite") == asks("kite has teeth")
    for name in ["tia", "bo"] { _ = riddle_after_wait(name) }
    expect news_after_wait("cy") == needs_material

    views = ["museum", "notebook", "scores", "look comb", "riddle", "history"]
    before = views.map(line => say("tia", line))
    for name in ["tia", "cy"] {
      for line in ["history", "history comb"] { expect say(name, line) == just_the_comb }
    }

    expect views.map(line => say("tia", line)) == before
    expect say("tia", "no").starts_with(noted_once("kite has no teeth"))
    expect say("tia", "answer comb").ends_with("You have one more guess.")
    expect say("cy", "wait") == "! You're already in line."
  })
}

test "riddles that end at once each enter the history, and a reader sees whole ones" {
  with_server(() => {
    stock_museum()
    for name in ["cy", "di"] { join(name) }
    _ = news_after_wait("tia")
    second = riddle_after_wait("cy")
    line = past_line(second, sample_answer(second))
    both = "2 past riddles:\n{line}\n{comb_line}"
    lines = [("di", "history"), ("tia", "answer comb"), ("cy", "give up")]
    replies = simulate(only: [], () => tasks.map(lines, ((name, typed)) => say(name, typed)))
    expect [no_history, just_the_comb, "1 past riddle:\n{line}", both].has(replies[0])
    expect say("di", "history") == both
  })
}
