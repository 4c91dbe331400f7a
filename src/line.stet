// The travelers who are waiting at the gate. It isn't saved, since a restart disconnects them all.
import server/store
import ./visits { Visit, VisitId }
import ./words { PlayerName }

// A place is cleared just after its visit ends, or once the disk allows. Until then it's no place
// of the player's on a later visit.
data Place { ticket: Int, visit: VisitId, is_stalled: Bool = false }
data Order { ticket: store.Index<Int> }

Order is store.Indexes<PlayerName, Place> {
  fn add_keys(edit self, _player: PlayerName, place: Place) { @ticket.add_unique(place.ticket) }
}

pub type Line { places: store.Table<PlayerName, Place, store.Unsaved, Order> = store.Table() }

pub Line is store.Tables

pub fn Line.new() -> Line { Line {} }

pub fn Line.size(self) -> Size { @places.size() }

pub fn Line.first(self) -> PlayerName? { @places.all_by(it => it.ticket).limit(1).keys().first() }

fn Line.last_place(self) -> Place? {
  @places.all_by(it => it.ticket).reversed().limit(1).values().first()
}

pub fn Line.has(self, visit: Visit) -> Bool { @places.get(visit.player)?.visit == visit.id }

// Puts the visitor last, in place of anything that's left from an earlier visit.
pub fn Line.join(edit self, visit: Visit) {
  @places.put(visit.player, Place { ticket: (@last_place()?.ticket else 0) + 1, visit: visit.id })
}

// Clears this visit's place, if it has one.
pub fn Line.leave(edit self, visit: Visit) {
  if @has(visit) { @remove(visit.player) }
}

// Clears the player's place, whichever visit it's from.
pub fn Line.remove(edit self, player: PlayerName) { @places.remove(player) }

// Whether the player has been told that the sphinx ran out of riddles while they waited.
pub fn Line.is_stalled(self, visit: Visit) -> Bool {
  @has(visit) and @places.get(visit.player)?.is_stalled == true
}

// Whether anyone has joined the line since the last `announce_stall`.
pub fn Line.awaits_word(self) -> Bool { @last_place()?.is_stalled == false }

pub fn Line.announce_stall(edit self) {
  for (player, place) in @places.all().to_list() {
    if not place.is_stalled { @places.put(player, Place { ..place, is_stalled: true }) }
  }
}

test "the line is in order of arrival" {
  var line = Line()
  for player in ["cy", "ann", "bo"] { line.join(Visit { player, id: VisitId(0) }) }
  cy = Visit { player: "cy", id: VisitId(0) }
  line.leave(cy)
  line.join(cy)
  for player in ["ann", "bo", "cy"] {
    expect line.first() == player
    line.remove(player)
  }

  expect line.first() is none
}
