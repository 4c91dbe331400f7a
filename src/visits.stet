// Who is signed in. This is kept outside the store, so that it's right even when the disk fails,
// and so that a login needs no write.
import ./words { PlayerName }

// Tells one of a player's connections from another.
pub type SessionId = distinct u64

// A visit lasts from when a player signs in until they have no connection that's signed in. Its id
// is never used again.
pub type VisitId = distinct Int

data Visit { id: VisitId, sessions: Set<SessionId> = Set() }

pub shared port Visits = Register { arrive, depart }

pub type Register { visits: Map<PlayerName, Visit> = Map(), last_id: Int = 0 }

pub fn Register.new() -> Register { Register {} }

// Returns the player's visit, which begins now unless they're already signed in.
pub fn Register.arrive(edit self, player: PlayerName, session: SessionId) -> VisitId {
  @last_id += 1
  edit visit = @visits.get_or_insert(player, Visit { id: VisitId(@last_id) })
  visit.sessions.add(session)
  visit.id
}

// Returns the player's visit, or none if they're no longer signed in. It's safe to repeat.
pub fn Register.depart(edit self, player: PlayerName, session: SessionId) -> VisitId? {
  edit visit = try @visits.get(player)
  visit.sessions.swap_remove(session)
  if not visit.sessions.is_empty() { return visit.id }
  @visits.swap_remove(player)
  none
}
