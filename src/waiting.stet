// The commands that get in line and step out of it. They're apart from the others because a place
// belongs to a visit, and not just to a player.
import ./protocol
import ./refusal { Refusal }
import ./state { State }
import ./visits { Visit }

// Edits a draft of the State, and returns the reply.
pub fn run(
  edit state: State,
  visit: Visit,
  command: protocol.WaitingCommand,
  clock_time: Moment,
) -> Text {
  claim state.differs_only_in_line(old state)

  // A traveler who was turned away is kept out while the clock is within 30 s of that, and at no
  // other time.
  spec is_kept_out = (old state).players.row(visit.player)?.turned_away_at is some(since)
    and clock_time - since < 30s
    and since - clock_time < 30s
  claim if command is :wait and is_kept_out { fails }
  claim if command is :wait and not is_kept_out { never fails Refusal.turned_away }

  // After the day's 100 riddles `wait` is refused, and nothing else is refused for that reason.
  spec is_over_limit =
    command is :wait and (old state).tally.asked_today(visit.player, clock_time) >= 100
  claim if is_over_limit { fails } else { never fails Refusal.too_many_riddles }

  match command {
    :wait => {
      state.player(visit.player).check_may_wait(clock_time)
      if state.line.has(visit) { fail Refusal.already_waiting }

      // This comes last, since a traveler who has a riddle or a place needn't come back tomorrow.
      if state.tally.is_at_limit(visit.player, clock_time) { fail Refusal.too_many_riddles }
      state.line.join(visit)
      "You are number {state.line.size()} in line."
    }
    :leave => {
      if not state.line.has(visit) { fail Refusal.not_waiting }
      state.line.leave(visit)
      "You step out of the line."
    }
  }
}
