// These tests try the rules for saved changes on edits that no command makes.
import ./worlds

const now = Moment.epoch() + 1h

fn first_trial() -> Trial {
  Trial {
    number: 1,
    riddle: worlds.riddle_of(0, [(0, :yes)]),
    recital: "I have part 0. What am I?",
    museum_revision: 4,
  }
}

fn traveler(trial: Trial?, passages: Size = 0, turned_away_at: Moment? = none) -> Player {
  Player { password_hash: "hash", trial, passages, turned_away_at }
}

test "a passage takes a riddle that ends, and one riddle earns just one" {
  asked = traveler(first_trial())
  expect earns_passage_by_riddle(asked, traveler(none, passages: 1))
  expect not earns_passage_by_riddle(asked, traveler(none, passages: 2))
  expect not earns_passage_by_riddle(asked, traveler(first_trial(), passages: 1))
  expect not earns_passage_by_riddle(asked, traveler(none, passages: 1, turned_away_at: now))
  expect not earns_passage_by_riddle(traveler(none), traveler(none, passages: 1))
  expect not earns_passage_by_riddle(none, traveler(none, passages: 1))
}

test "a guess can be used up, but not given back" {
  last_guess = traveler(Trial { ..first_trial(), is_last_guess: true })
  expect keeps_open_riddle(traveler(first_trial()), last_guess)
  expect not keeps_open_riddle(last_guess, traveler(first_trial()))
}

test "nothing else about an open riddle can change" {
  altered = each(
    Trial { ..first_trial(), number: 2 },
    Trial { ..first_trial(), riddle: worlds.riddle_of(1, [(0, :yes)]) },
    Trial { ..first_trial(), recital: "I have no part 0. What am I?" },
    Trial { ..first_trial(), museum_revision: 5 },
  )
  now_held = traveler(Trial { ..altered, is_last_guess: each(false, true) })
  expect not keeps_open_riddle(traveler(first_trial()), now_held)
}

test "a riddle ends only with a passage, or with being turned away" {
  asked = traveler(first_trial())
  expect keeps_open_riddle(asked, traveler(none, passages: 1))
  expect keeps_open_riddle(asked, traveler(none, turned_away_at: now))
  expect not keeps_open_riddle(asked, traveler(none))
  expect not keeps_open_riddle(asked, none)
}

test "of an earlier build's players, only one who can't be a solver stays turned away" {
  (trial, passages) = (each(none, some(first_trial())), each(Size(0), 1))
  saved = PlayerV1 { password_hash: "hash", trial, passages, credit: 3, turned_away_at: now }
  turned_away_at: Moment? = if trial is none and passages == 0 { now } else { none }
  expect Player.upgrade(saved) == Player { ..traveler(trial, passages, turned_away_at), credit: 3 }
}
