// Passages and credit.
import tasks
import server/scenarios
import ./helpers {
  act, comb_riddle, contributors, credit_news, hear, join, log_in, news_after_wait, restart,
  sample_facts, say, stock_museum, with_server,
}

with scenarios

test "a riddle earns one credit for each player that it relied on" {
  with_server(() => {
    stock_museum()
    expect say("tia", "scores").starts_with("Solvers: nobody yet\nContributors: nobody yet\n")
    for name in ["backer", "liar", "idler"] { join(name) }
    _ = say("backer", "vouch dog can eat")
    _ = say("liar", "vouch dog cannot eat")
    _ = say("idler", "vouch comb is black")

    _ = news_after_wait("tia")
    _ = say("tia", "answer comb")
    expect hear("backer") == credit_news(1) and hear("liar") == "" and hear("idler") == ""
    for _ in 0..2 {
      answer = if news_after_wait("tia").contains("I can eat") { "dog" } else { "spoon" }
      expect say("tia", "answer {answer}").starts_with("Yes")
    }

    expect say("tia", "scores") == """
      Solvers: tia 3
      Contributors: ann 3, bo 3, backer 2
      You have 3 passages and 0 credit.
      """
    expect not log_in("ann again", "ann").contains("credit")
  })
}

test "credit doesn't show who gave the answer until the riddle ends" {
  with_server(() => {
    stock_museum(comb_donor: "tia")
    everyone = ["ann", "bo", "tia"]
    scores = everyone.map(name => say(name, "scores"))
    expect news_after_wait("tia") == "* Riddle 1: {comb_riddle}"
    expect everyone.map(name => say(name, "scores")) == scores
    expect say("tia", "answer dog") == "No: dog can eat. You have one more guess."
    expect everyone.map(name => say(name, "scores")) == scores

    ending = each("answer comb", "answer spoon", "give up")
    expect say("tia", ending).cut('\n').1 == credit_news(1)
    for name in ["ann", "bo"] { expect hear(name) == credit_news(1) }
  })
}

test "who gets credit is decided when she asks, and a crash doesn't change it" {
  with_server(() => {
    stock_museum()
    join("di")
    _ = news_after_wait("tia")
    for fact in sample_facts {
      expect act("di", "vouch {fact}") and act("bo", "retract {fact}")
    }

    restart(["tia"])
    expect act("tia", "give up") and contributors("tia") == "ann 1, bo 1"
    restart(["tia"])
    expect contributors("tia") == "ann 1, bo 1"
  })
}

test "contributors who end their riddles at once each get credit for both" {
  with_server(() => {
    stock_museum()
    for name in ["ann", "bo"] { expect news_after_wait(name).starts_with("* Riddle") }
    lines = [("ann", "answer comb"), ("bo", "give up")]
    _ = simulate(only: [], () => tasks.map(lines, ((name, line)) => say(name, line)))
    expect say("tia", "scores").starts_with("Solvers: ann 1\nContributors: ann 2, bo 2\n")
  })
}

test "scores names ten leaders, with ties in alphabetical order" {
  with_server(() => {
    stock_museum()
    for n in 1..=10 {
      join("p{n}")
      expect act("p{n}", "vouch comb has teeth")
    }

    join("cy")
    expect news_after_wait("cy") == "* Riddle 1: {comb_riddle}" and act("cy", "answer comb")
    expect say("cy", "scores").lines()[1]
      == "Contributors: ann 1, bo 1, p1 1, p10 1, p2 1, p3 1, p4 1, p5 1, p6 1, p7 1"
  })
}
