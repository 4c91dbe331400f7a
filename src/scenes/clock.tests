// The day's limit and the two delays, as the clock moves.
import random
import time
import server/scenarios { checkpoint, move_clock, wait }
import ./helpers {
  act, confirm, credit_news, hear, in_line_at, join, log_in, needs_material, news_after_wait,
  reply_to_wait, restart, sample_answer, say, stock_museum, with_server,
}

with scenarios

const come_back_tomorrow = "! She has asked you 100 riddles today. Come back after midnight UTC."
const turned_away = "! She turned you away. You may get in line again 30 seconds after that."
const too_new = "! Only its donor may remove an object in its first ten minutes."

// The ball has 21 parts, and each of three other objects lacks 7 of them. That makes 343 riddles,
// and the ball answers them all.
fn stock_many_riddles() {
  for name in ["ann", "bo", "tia"] { join(name) }
  for object in ["ball", "thing 0", "thing 1", "thing 2"] { expect act("ann", "add {object}") }
  for part in 0..21 {
    confirm(["ball has part {part}", "thing {part % 3} has no part {part}"])
  }
}

fn solve_riddles(connection: Str, count: Int) {
  for _ in 0..count {
    expect news_after_wait(connection).starts_with("* Riddle") and act(connection, "answer ball")
  }
}

fn server_time() -> Moment { Moment.from_ms(checkpoint().at) }

fn set_clock(to: Moment) { move_clock(to - server_time()) }

// ## A day's riddles

test "a player is asked 100 riddles in a day, and more from midnight UTC" {
  with_server(() => {
    stock_many_riddles()
    solve_riddles("tia", 99)
    expect news_after_wait("tia").starts_with("* Riddle 100:")
    expect say("tia", "wait").starts_with("! You already have a riddle.")
    if each(true, false) {
      expect act("tia", "answer ball")
    } else {
      expect act("tia", "give up") and say("tia", "wait").starts_with("! She turned you away.")
      wait(30s)
    }

    expect say("tia", "wait") == come_back_tomorrow
    _ = log_in("tia again", "tia")
    expect say("tia again", "wait") == come_back_tomorrow
    restart(["tia"])
    expect say("tia", "wait") == come_back_tomorrow

    expect act("tia", "vouch ball is round")
    join("di")
    solve_riddles("di", 1)

    move_clock(server_time().round_up(24h) - server_time() - 1s)
    expect say("tia", "wait") == come_back_tomorrow
    wait(1s)
    solve_riddles("tia", 1)
  })
}

test "a riddle counts on the day when it's asked, and not when its traveler got in line" {
  with_server(() => {
    stock_many_riddles()
    join("cy")
    solve_riddles("tia", 100)
    for name in ["ann", "bo"] { expect hear(name).ends_with(credit_news(100)) }
    expect act("ann", "add kite")
    confirm(["kite can fly"])

    move_clock(24h)
    for name in ["tia", "cy"] { expect news_after_wait(name) == needs_material }
    move_clock(-24h)
    confirm(["ball cannot fly"])
    expect hear("cy").starts_with("* Riddle 101:")
    expect say("tia", "wait") == come_back_tomorrow
  })
}

test "however riddles end and the clock moves, each player has exactly 100 for each date" (
  seed: u64,
) {
  set_time_limit(120s)
  with_server(() => {
    var rng = random.new(seed), asked = Map<(Text, time.Date), Int>()
    travelers: List<Text> = ["tia", "cy"]
    stock_many_riddles()
    join("cy")
    solve_riddles("tia", 97)
    asked[("tia", time.date(server_time()))] = 97

    for _ in 0..30 {
      name = travelers[if rng.chance(0.8) { 0 } else { 1 }]
      edit count = asked.get_or_insert((name, time.date(server_time())), 0)
      has_riddle = count < 100
      if has_riddle {
        expect news_after_wait(name).starts_with("* Riddle")
        count += 1
      } else {
        expect say(name, "wait") == come_back_tomorrow
      }

      if rng.chance(0.2) { move_clock(12h * rng.between(-2, 2)) }
      if rng.chance(0.05) { restart(travelers) }
      if has_riddle {
        match rng.below(3) {
          0 => expect act(name, "answer ball")
          1 => expect act(name, "answer thing 0") and act(name, "answer thing 1")
          else => expect act(name, "give up")
        }
      }

      wait(30s)
    }
  })
}

// ## A clock that's set back

test "a clock that's set back doesn't stretch the 30 seconds, or bring them back for a solver" {
  with_server(() => {
    stock_museum()
    _ = news_after_wait("tia")
    noon = server_time()
    expect act("tia", "give up")
    set_clock(noon - 10s)
    expect say("tia", "wait") == turned_away

    set_clock(noon - each(45s, 2m))
    (place, riddle) = say("tia", "wait").cut('\n')
    expect place == in_line_at(1) and riddle is some(told) and told.starts_with("* Riddle 2:")
    expect say("tia", "answer {sample_answer(riddle else "")}").starts_with("Yes")

    set_clock(noon + each(10s, -1h))
    expect reply_to_wait("tia") == in_line_at(1)
  })
}

test "a clock that's set back doesn't stretch an object's first ten minutes" {
  with_server(() => {
    for name in ["ann", "bo"] { join(name) }
    noon = server_time()
    expect act("ann", "add comb")
    for offset in [9m, -9m] {
      set_clock(noon + offset)
      expect say("bo", "remove comb") == too_new
    }

    set_clock(noon - each(11m, 24h * 365))
    if each(false, true) { restart(["bo"]) }
    expect say("bo", "remove comb") == "Removed comb."
  })
}

test "however the clock moves, only a traveler who has just been turned away is kept out" (
  seed: u64,
) {
  set_time_limit(120s)
  with_server(() => {
    var rng = random.new(seed), turned_away_at: Moment? = none
    stock_many_riddles()
    noon = server_time()
    for _ in 0..30 {
      // Steps of 7 s keep clear of the delay's ends, since each command takes a moment.
      now = noon + 7s * rng.between(-6, 6) + if rng.chance(0.2) { 24h * 365 } else { 0s }
      if rng.chance(0.05) { restart(["tia"]) }
      set_clock(now)
      if turned_away_at is some(then) and then - 30s < now < then + 30s {
        expect say("tia", "wait") == turned_away
        continue
      }

      expect news_after_wait("tia").starts_with("* Riddle")
      ending = rng.below(3)
      turned_away_at = if ending == 0 { none } else { some(now) }
      match ending {
        0 => expect act("tia", "answer ball")
        1 => expect act("tia", "answer thing 0") and act("tia", "answer thing 1")
        else => expect act("tia", "give up")
      }
    }
  })
}

test "if the clock is set back a little across midnight, riddles count toward the later date" {
  with_server(() => {
    stock_many_riddles()
    solve_riddles("tia", 99)
    midnight = server_time().round_up(24h)
    set_clock(midnight + 10s)
    expect act("ann", "add kite")
    set_clock(midnight - 20s)
    solve_riddles("tia", 2)

    set_clock(midnight + 1h)
    solve_riddles("tia", 98)
    expect say("tia", "wait") == come_back_tomorrow
  })
}

test "wait checks the day's limit by the clock, and after whether the traveler is already in line" {
  with_server(() => {
    stock_many_riddles()
    solve_riddles("tia", 100)
    for name in ["ann", "bo"] { expect hear(name).ends_with(credit_news(100)) }
    expect act("ann", "add kite")
    confirm(["kite can fly"])
    midnight = server_time().round_up(24h)
    set_clock(midnight + 10s)
    expect news_after_wait("tia") == needs_material

    set_clock(midnight - 20s)
    expect say("tia", "wait") == "! You're already in line."
    expect act("tia", "leave") and say("tia", "wait") == come_back_tomorrow
  })
}
