// The travelers who are waiting at the gate. It isn't saved, since a restart disconnects them all.
import server/store
import ./visits { Visit, VisitId }
import ./words { PlayerName }

// A place is cleared just after its visit ends, or once the disk allows. Until then it's no place
// of the player's on a later visit.
data Place { ticket: Int, visit: VisitId, was_told_stumped: Bool = false }
data Order { ticket: store.Index<Int> }

Order is store.Indexes<PlayerName, Place> {
  fn add_keys(edit self, _player: PlayerName, place: Place) { @ticket.add_unique(place.ticket) }
}

pub type Line { places: store.Table<PlayerName, Place, store.Unsaved, Order> = store.Table() }

pub Line is store.Tables

pub fn Line.new() -> Line { Line {} }

pub fn Line.size(self) -> Size { @places.size() }

pub fn Line.first(self) -> PlayerName? { @places.all_by(it => it.ticket).limit(1).keys().first() }

fn Line.last_place(self) -> Place? {
  @places.all_by(it => it.ticket).reversed().limit(1).values().first()
}

pub fn Line.has(self, visit: Visit) -> Bool { @places.get(visit.player)?.visit == visit.id }

// Puts the visitor last, in place of anything that's left from an earlier visit.
pub fn Line.join(edit self, visit: Visit) {
  @places.put(visit.player, Place { ticket: (@last_place()?.ticket else 0) + 1, visit: visit.id })
}

// Clears this visit's place, if it has one.
pub fn Line.leave(edit self, visit: Visit) {
  if @has(visit) { @remove(visit.player) }
}

// Clears the player's place, whichever visit it's from.
pub fn Line.remove(edit self, player: PlayerName) { @places.remove(player) }

// Whether the player has been told that the sphinx is stumped, since they got in line.
pub fn Line.was_told_stumped(self, visit: Visit) -> Bool {
  @has(visit) and @places.get(visit.player)?.was_told_stumped == true
}

// Whether anyone has joined the line since the last `announce_stumped`.
pub fn Line.awaits_word(self) -> Bool { @last_place()?.was_told_stumped == false }

pub fn Line.announce_stumped(edit self) {
  for (player, place) in @places.all().to_list() {
    if not place.was_told_stumped {
      @places.put(player, Place { ..place, was_told_stumped: true })
    }
  }
}

test "the line is in order of arrival" {
  var line = Line()
  for player in ["cy", "ann", "bo"] { line.join(Visit { player, id: VisitId(0) }) }
  cy = Visit { player: "cy", id: VisitId(0) }
  line.leave(cy)
  line.join(cy)
  for player in ["ann", "bo", "cy"] {
    expect line.first() == player
    line.remove(player)
  }

  expect line.first() is none
}
