// The requests that only read.
import ./museum { Museum }
import ./protocol
import ./state { State }

// Returns the reply.
pub fn run(state: State, query: protocol.Query) -> Text {
  match query {
    :help => protocol.help
    :museum => list_objects(state.museum)
  }
}

fn list_objects(museum: Museum) -> Text {
  names = museum.object_names()
  if names.is_empty() { return "The museum is empty. To stock it, type: add OBJECT" }
  "The museum holds {names.size.with_noun("object", "objects")}: {names.join(", ")}."
}
