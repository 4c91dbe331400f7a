// A riddle's life, from when it's asked until it ends and its contributors are credited.
part of state

// Asks the first traveler in line this riddle, and notes its contributors. Returns false, and
// changes nothing, if nobody is waiting, or if the riddle has been asked or isn't fair in the
// museum as it is now. A traveler who has had the day's riddles loses their place instead.
pub fn State.ask(edit self, riddle: Riddle, store_time: Moment) -> Bool {
  spec first = old @line.first()
  claim result
    == (first is some(name)
      and (old @tally).asked_today(name, store_time) < 100
      and riddles.meets_the_rules(old @museum, riddle)
      and not (old @archive).has(riddle))
  claim if result {
    @archive.has(riddle)
      and first is some(name)
      and @trial_of(name) is some(trial)
      and trial.riddle == riddle
      and begins_properly(old self, self, name, trial)
  }

  // Its text is made from the clues that were checked.
  claim if result and first is some(name) and @trial_of(name) is some(trial) {
    trial.recital
      == clues.riddle_text(riddle.clues.map(clue => @museum.worded(riddle.answer, clue)))
  }

  claim identical(@museum, old @museum) and @archive.keeps_all_of(old @archive)

  // It's the only riddle that's handed out.
  claim every other: PlayerName {
    @trial_of(other) == (old self).trial_of(other)
      or (result and first == other and @trial_of(other)?.riddle == riddle)
  }

  // Nobody earns or loses anything, or has their open riddle replaced.
  claim every other: PlayerName {
    if old @players.row(other) is some(was) {
      @players.row(other) is some(after)
        and after.passages == was.passages
        and after.credit == was.credit
        and (was.trial is none or after.trial == was.trial)
    } else {
      @players.row(other) is none
    }
  }

  // Its contributors are decided now, and those of other riddles stay as they were.
  claim every other: PlayerName, traveler: PlayerName {
    @is_owed(other, traveler)
      == if result and first == traveler {
        riddles.contributors(@museum, riddle).has(other)
      } else {
        (old self).is_owed(other, traveler)
      }
  }

  // It counts once, for its own traveler, on the day when it's asked.
  claim every other: PlayerName, then: Moment {
    spec is_counted = result and first == other and time.date(then) == time.date(store_time)
    @tally.asked_today(other, then) == (old @tally).asked_today(other, then) + Int(is_counted)
  }

  name = @line.first() else return false

  // `wait` refuses such a traveler, but it went by the clock, which may also have been set back
  // since to a day that they used up.
  if @tally.is_at_limit(name, store_time) {
    @line.remove(name)
    return false
  }

  if not @archive.record(@museum, riddle) { return false }

  recital = clues.recite(riddle.clues.map(clue => @museum.word(riddle.answer, clue)))
  prove recital == clues.riddle_text(riddle.clues.map(clue => @museum.worded(riddle.answer, clue)))
  var player = @player(name)
  player.begin_trial(Trial {
    number: @archive.asked.size(),
    riddle,
    recital,
    museum_revision: @museum.revision,
  })

  @players.put(name, player)
  @credit_due.put(name, riddles.contributors(@museum, riddle))
  @tally.count_riddle(name, store_time)
  @line.remove(name)
  true
}

// A guess is judged by the museum as it stood when the riddle was asked. A typo or a newer object
// is refused, and doesn't use up a guess.
pub fn State.guess(
  edit self,
  name: PlayerName,
  object: ObjectName,
  clock_time: Moment,
) -> Judgment {
  spec is_right = (old self).trial_of(name)?.riddle.answer == object
  claim is_right == (succeeds and result is :passed)
  claim if old @players.row(name) is some(before) {
    @players.row(name) is some(after)
      and after.passages == before.passages + if is_right { 1 } else { 0 }
  }

  claim if is_right { @trial_of(name) is none }

  // A wrong guess counts only if the object has been in the museum since the riddle was asked.
  claim if (old self).trial_of(name) is some(trial) and not is_right {
    succeeds
      == (@museum.inventory.row(object)?.first_revision is some(first)
        and first <= trial.museum_revision)
  }

  // One that counts is used up.
  claim if succeeds and (old self).trial_of(name) is some(trial) and not is_right {
    @trial_of(name)
      == if trial.is_last_guess { none } else { some(Trial { ..trial, is_last_guess: true }) }
  }

  claim @settles_credit(old self, name) and identical(@museum, old @museum)
  claim if fails { identical(self, old self) }

  var player = @player(name)
  trial = player.open_trial()
  if object != trial.riddle.answer and not @museum.is_on_show_since(object, trial.museum_revision) {
    fail Refusal.not_a_choice
  }

  judgment = player.guess(object, clock_time)
  @players.put(name, player)
  if player.trial is none { @end_trial(name, trial) }
  judgment
}

pub fn State.give_up(edit self, name: PlayerName, clock_time: Moment) {
  claim if (old self).trial_of(name) is not none { @settles_credit(old self, name) }
  claim identical(@museum, old @museum)

  var player = @player(name)
  trial = player.open_trial()
  player.give_up(clock_time)
  @players.put(name, player)
  @end_trial(name, trial)
}

// However the traveler's riddle has ended, its contributors are credited and it enters the history.
fn State.end_trial(edit self, traveler: PlayerName, trial: Trial) {
  @give_credit(traveler)
  @history.record(trial)
}

fn State.give_credit(edit self, traveler: PlayerName) {
  claim every name: PlayerName {
    players.is_credited(
      old @players.row(name),
      @players.row(name),
      Int((old self).is_owed(name, traveler)),
    )
  }

  claim @credit_due.differs_only_at(old @credit_due, traveler) and @credit_due.row(traveler) is none
  claim identical(self, State { ..old self, players: @players, credit_due: @credit_due })

  // A riddle from before `credit_due` was kept has no row, and gave its credit when it was asked.
  contributors = @credit_due.get(traveler) else return
  @credit_due.remove(traveler)
  for contributor in contributors {
    invariant every name: PlayerName {
      spec is_done = contributors.has(name) and not _rest.has(name)
      players.is_credited(old @players.row(name), @players.row(name), Int(is_done))
    }

    if not @players.update(contributor, it => it.add_credit()) {
      panic("a contributor is a player")
    }
  }
}

// ## What credit has to be

// Whether this player will be credited when the traveler's riddle ends.
pub spec fn State.is_owed(self, name: PlayerName, traveler: PlayerName) -> Bool {
  @credit_due.row(traveler) is some(contributors) and contributors.has(name)
}

// If the traveler's riddle has ended since `before`, each player who was owed for it has one more
// credit, and is owed no longer. Nothing else has changed about credit, or about the other players.
pub spec fn State.settles_credit(self, before: State, traveler: PlayerName) -> Bool {
  has_ended = before.trial_of(traveler) is not none and @trial_of(traveler) is none
  @credit_due.differs_only_at(before.credit_due, traveler) and every name: PlayerName {
    was_owed = before.is_owed(name, traveler)
    earned = Int(was_owed and has_ended)
    @is_owed(name, traveler) == (was_owed and not has_ended)
      and @credit_of(name) == before.credit_of(name) + earned
      and (name == traveler
        or players.is_credited(before.players.row(name), @players.row(name), earned))
  }
}
