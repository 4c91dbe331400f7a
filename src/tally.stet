// How many riddles each player has been asked on each date, by UTC.
import time
import server/store
import ./words { PlayerName }

const max_riddles_per_day = 100

// Past dates are kept, so that a clock that's set back doesn't give anyone a day over again.
pub type Tally { counts: store.Table<(PlayerName, time.Date), Size> = store.Table() }

pub Tally is store.Tables

pub fn Tally.new() -> Tally { Tally {} }

pub fn Tally.asked_today(self, name: PlayerName, now: Moment) -> Size {
  @counts.get((name, time.date(now))) else 0
}

pub fn Tally.is_at_limit(self, name: PlayerName, now: Moment) -> Bool {
  @asked_today(name, now) >= max_riddles_per_day
}

pub fn Tally.count_riddle(edit self, name: PlayerName, now: Moment) {
  @counts.put((name, time.date(now)), @asked_today(name, now) + 1)
}

// A rule for every saved change.
pub fn never_falls(before: Tally, after: Tally) -> Bool {
  after.counts.all_changes(before.counts, (_, was, now) => (now else 0) >= (was else 0))
}
