// Who is signed in. This is kept outside the store, so that it's right even when the disk fails,
// and so that a login needs no write.
import ./words { PlayerName }

// Tells one of a player's connections from another.
pub type SessionId = distinct u64

pub type VisitId = distinct Int

// A visit lasts from when a player signs in until they have no connection that's signed in. Its id
// is never used again.
pub data Visit { player: PlayerName, id: VisitId }

data OpenVisit { id: VisitId, sessions: Set<SessionId> = Set() }

pub shared port Visits = Register { arrive, depart }

pub type Register { visits: Map<PlayerName, OpenVisit> = Map(), last_id: Int = 0 }

pub fn Register.new() -> Register { Register {} }

// Returns the player's visit, which begins now unless they're already signed in.
pub fn Register.arrive(edit self, player: PlayerName, session: SessionId) -> Visit {
  @last_id += 1
  edit open = @visits.get_or_insert(player, OpenVisit { id: VisitId(@last_id) })
  open.sessions.add(session)
  Visit { player, id: open.id }
}

// Returns whether the visit is over. It's safe to repeat, even once the player is on a later one.
pub fn Register.depart(edit self, visit: Visit, session: SessionId) -> Bool {
  edit open = @visits.get(visit.player) else return true
  open.sessions.swap_remove(session)
  if not open.sessions.is_empty() { return open.id != visit.id }
  @visits.swap_remove(visit.player)
  true
}
