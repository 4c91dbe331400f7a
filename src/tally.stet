// How many riddles each player has been asked on each date, by UTC. "Today" is the date of the
// moment that's passed, which is the clock's for `wait` and the store's otherwise (see state.stet).
import time
import server/store
import ./words { PlayerName }

const max_riddles_per_day = 100

// Past dates are kept, so that a clock that's set back doesn't give anyone a day over again.
pub type Tally { counts: store.Table<(PlayerName, time.Date), Size> = store.Table() }

pub Tally is store.Tables

pub fn Tally.new() -> Tally { Tally {} }

pub fn Tally.asked_today(self, name: PlayerName, moment: Moment) -> Size {
  @counts.get((name, time.date(moment))) else 0
}

pub fn Tally.is_at_limit(self, name: PlayerName, moment: Moment) -> Bool {
  @asked_today(name, moment) >= max_riddles_per_day
}

pub fn Tally.count_riddle(edit self, name: PlayerName, moment: Moment) {
  @counts.put((name, time.date(moment)), @asked_today(name, moment) + 1)
}

// A rule for every saved change.
pub fn never_falls(before: Tally, after: Tally) -> Bool {
  after.counts.all_changes(before.counts, (_, was, became) => (became else 0) >= (was else 0))
}
