// For tests in which nobody comes back on a later visit.
pub fn visit_of(player: PlayerName) -> Visit { Visit { player, id: VisitId(0) } }

test "a visit is over with its last session, and departing again doesn't end a later one" {
  var register = Register()
  visit = register.arrive("ann", SessionId(1))
  expect register.arrive("ann", SessionId(2)) == visit
  expect not register.depart(visit, SessionId(1)) and register.depart(visit, SessionId(2))

  later = register.arrive("ann", SessionId(3))
  expect later != visit and register.depart(visit, SessionId(2))
  expect register.arrive("ann", SessionId(4)) == later
}
