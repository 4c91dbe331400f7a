// What the scenes share. A scene runs the real main on a simulated network, disk and clock. A
// helper that only one file needs is at the top of that file.
import server/scenarios { close, power_loss, start, write_bytes }
import ../main

with scenarios

// ## The server and its connections

pub const password = "sand and stone"

pub fn with_server(scenario: fn()) {
  scenarios.run(main.main, settings: ["--listen", "127.0.0.1:8090"], scenario)
}

// Cuts the power, starts the server again, and logs these players back in.
pub fn restart(names: [Text] = []) {
  power_loss()
  start([])
  for name in names {
    close(name)
    expect log_in(name, name).starts_with("Welcome")
  }
}

// Returns what has arrived on the named connection, which is opened if need be.
pub fn hear(connection: Str) -> Text {
  write_bytes(connection, "", 1s).bytes().utf8_lossy().trim_end()
}

// Sends a line on the named connection, and returns what arrives.
pub fn say(connection: Str, line: Str) -> Text {
  write_bytes(connection, "{line}\n", 10s).bytes().utf8_lossy().trim_end()
}

// Skips any greeting or news that's waiting, sends a line, and returns what arrives.
pub fn consult(connection: Str, line: Str) -> Text {
  _ = hear(connection)
  say(connection, line)
}

// Sends a line, and returns whether it was accepted.
pub fn act(connection: Str, line: Str) -> Bool { not say(connection, line).contains("! ") }

// The player's connection has the same name as the player.
pub fn join(name: Str) {
  expect consult(name, "join {name} {password}").starts_with("Welcome, {name}.")
}

pub fn log_in(connection: Str, name: Str) -> Text { consult(connection, "login {name} {password}") }

// The leading contributors, as `scores` gives them on this connection.
pub fn contributors(connection: Str) -> Text {
  scores = say(connection, "scores")
  (scores.cut_text("Contributors: ").1 else panic("no scores")).cut('\n').0
}

// ## Three ways to send `wait`

// Returns the reply to `wait`, which may be a refusal, without any news.
pub fn reply_to_wait(connection: Str) -> Text { consult(connection, "wait").cut('\n').0 }

// Expects `wait` to be accepted, and returns the news that follows its reply, if any.
pub fn news_after_wait(connection: Str) -> Text {
  (place, news) = say(connection, "wait").cut('\n')
  expect place.starts_with("You are number")
  news else ""
}

// Expects `wait` to bring a riddle, and returns it as in "Riddle 1: I can eat. What am I?".
pub fn riddle_after_wait(connection: Str) -> Text {
  _ = hear(connection)
  news_after_wait(connection).strip_prefix("* ") else panic("a riddle comes as news")
}

// ## The sample museum, which is README.md's

pub const sample_facts = [
  "comb has teeth", "comb cannot eat", "dog has teeth", "dog can eat", "spoon has no teeth",
  "spoon cannot eat",
]

pub const comb_riddle = "I have teeth, but I cannot eat. What am I?"

// Ann and Bo both vouch for each statement.
pub fn confirm(statements: [Str]) {
  for name in ["ann", "bo"] {
    for statement in statements { expect say(name, "vouch {statement}").starts_with("Noted.") }
  }
}

// Ann and Bo stock a museum that has three riddles, of which the comb's is the best. Tia is
// a traveler.
pub fn stock_museum(comb_donor: Str = "ann") {
  for name in ["ann", "bo", "tia"] { join(name) }
  _ = say(comb_donor, "add comb")
  for object in ["dog", "spoon"] { _ = say("ann", "add {object}") }
  confirm(sample_facts)
}

// The sample museum, with a kite in its storeroom. Cy has joined.
pub fn stock_with_kite() {
  stock_museum()
  join("cy")
  expect act("ann", "add kite")
}

// The answer to one of the sample museum's riddles.
pub fn sample_answer(riddle: Str) -> Text {
  if riddle.ends_with(comb_riddle) { return "comb" }
  if riddle.contains("I can eat") { "dog" } else { "spoon" }
}

// ## What she says

pub const needs_material =
  "* The sphinx needs material. You keep your place. To help her, type: question"

pub const comb_is_right =
  "Yes, comb. The gate swings open, and you enter the city. You have earned 1 passage."

pub const no_history = "No past riddles."

pub const comb_line = "  Riddle 1: I have teeth, but I cannot eat. What am I? Answer: comb."

pub const just_the_comb = "1 past riddle:\n{comb_line}"

pub fn in_line_at(number: Int) -> Text { "You are number {number} in line." }

pub fn credit_news(credit: Int) -> Text {
  "* She has put your material in a riddle. Your credit is {credit}."
}

pub fn storeroom(names: Str) -> Text { "\nIn the storeroom, until a fact is confirmed: {names}." }

pub fn asks(statement: Str) -> Text { "Is it true that {statement}? Type: yes, no or skip" }

// The reply to the first voice on a fact.
pub fn noted_once(statement: Str) -> Text {
  "Noted. Unconfirmed: {statement} (1 for, 0 against, needs 1 more)."
}
