// The sphinx, who composes a riddle for whoever is first in line. She works on a snapshot, so
// players aren't held up, and `State.ask` checks her riddle against the museum as it is by then.
import cores
import tasks
import ./compose
import ./state { change, change_by_store_time, database, State }

// Runs in the background until it's canceled.
pub fn keep_the_gate() {
  var stumped_at: Int? = none  // the revision of the museum in which she found nothing left to ask
  while not tasks.is_canceled() {
    stumped_at = tasks.isolated(() => take_turn(stumped_at)) catch e {
      Log.line("the sphinx can't ask a riddle: {e}")
      _ = tasks.sleep(1s)
      continue
    }
  }
}

// Waits for work, and does one piece of it. Returns the revision at which she's stumped, if she is.
fn take_turn(stumped_at: Int?) -> Int? {
  has_work = wait_until(state => {
    state.line.size() > 0 and (state.museum.revision != stumped_at or state.line.awaits_word())
  })

  if not has_work { return stumped_at }

  snapshot = database.state()
  revision = snapshot.museum.revision
  if revision != stumped_at {
    match think(snapshot, compose.usual_effort) {
      :found(riddle) => {
        // If it's stale, she starts again.
        _ = change_by_store_time((state, store_time) => state.ask(riddle, store_time))
        return none
      }
      :needs_effort => return none
      :none_left => {}
    }
  }

  change(state => if state.museum.revision == revision { state.line.announce_stumped() })
  revision
}

// Searches harder and harder. She only stops without an answer if the search is no longer wanted,
// or if she's canceled.
fn think(snapshot: Frozen<State>, first_effort: Int) -> compose.Outcome {
  var effort = first_effort

  // The first try isn't interrupted, or a museum that keeps changing would never get a riddle.
  var outcome = search(snapshot, effort)
  revision = snapshot.museum.revision
  while outcome is :needs_effort
      and is_search_wanted(database.state(), revision)
      and not tasks.is_canceled() {
    effort *= 4
    outcome = tasks.cancel_when(
      () => search(snapshot, effort),
      () => {
        _ = wait_until(state => not is_search_wanted(state, revision))
      },
    )
  }

  outcome
}

// Whether anyone is waiting for a riddle from that revision of the museum.
fn is_search_wanted(state: State, revision: Int) -> Bool {
  state.line.size() > 0 and state.museum.revision == revision
}

fn search(snapshot: Frozen<State>, effort: Int) -> compose.Outcome {
  seed = u64(Random.below(Int.max_value()))
  cores.compute(() => compose.compose(snapshot.museum, snapshot.archive, seed, effort))
    else :needs_effort
}

// Returns false if the task is canceled first.
fn wait_until(test: pure fn(State) -> Bool) -> Bool {
  while not tasks.is_canceled() {
    if test(database.state()) { return true }
    watch = database.watch(state => test(state)) catch _ {
      panic("a test of rows in memory can't fail")
    }

    _ = watch.key.wait_until(forever, () => watch.is_due())
  }

  false
}
