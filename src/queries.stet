// The requests that only read.
import ./museum { Museum }
import ./notebook
import ./protocol
import ./refusal { Refusal }
import ./state { State }
import ./wording
import ./words { ObjectName, PlayerName }

// Returns the reply.
pub fn run(state: State, player: PlayerName, query: protocol.Query) -> Text {
  match query {
    :help => protocol.help
    :riddle => state.player(player).open_trial().text()
    :museum => list_objects(state.museum)
    :look(object) => look(state.museum, object)
    :notebook(page) => notebook.show(state.museum, page)
  }
}

fn list_objects(museum: Museum) -> Text {
  names = museum.object_names()
  if names.is_empty() { return "The museum is empty. To stock it, type: add OBJECT" }
  "The museum holds {names.size.with_noun("object", "objects")}: {names.join(", ")}."
}

fn look(museum: Museum, object: ObjectName) -> Text {
  exhibit = museum.objects.get(object) else fail Refusal.no_such_object
  var text = "{object}, given by {exhibit.donor}"
  facts = museum.facts_about(object).sorted_by(((_, fact)) => fact.verdict() is none)
  if facts.is_empty() { text.add("\n  Nothing is known. Type: vouch {object} FACT") }
  for (about, fact) in facts { text.add("\n  {wording.fact(object, about, fact)}") }

  text
}
