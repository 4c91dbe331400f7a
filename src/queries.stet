// The requests that only read.
import ./museum { Museum }
import ./notebook
import ./players { Player }
import ./protocol
import ./refusal { Refusal }
import ./state { State }
import ./wording
import ./words { ObjectName, PlayerName }

const leaders_shown = 10

// Returns the reply.
pub fn run(state: State, player: PlayerName, query: protocol.Query) -> Text {
  claim if query is :riddle {
    if state.trial_of(player) is some(trial) {
      succeeds and result == trial.as_told()
    } else {
      fails
    }
  }

  match query {
    :help => protocol.help
    :riddle => state.player(player).open_trial().text()
    :museum => list_objects(state.museum) + storeroom_line(state.museum)
    :look(object) => look(state.museum, object)
    :notebook(page) => notebook.show(state.museum, page) + storeroom_line(state.museum)
    :history(named) => state.history.show(named)
    :scores => scores(state, player)
  }
}

fn list_objects(museum: Museum) -> Text {
  names = museum.names_on_show()
  if names.is_empty() { return "The museum is empty. To stock it, type: add OBJECT" }
  "The museum holds {names.size.with_noun("object", "objects")}: {names.join(", ")}."
}

// A line to end a reply with, or nothing.
fn storeroom_line(museum: Museum) -> Text {
  names = museum.names_in_storeroom()
  if names.is_empty() { return "" }
  "\nIn the storeroom, until a fact is confirmed: {names.join(", ")}."
}

fn look(museum: Museum, object: ObjectName) -> Text {
  exhibit = museum.inventory.get(object) else fail Refusal.no_such_object
  var text = "{object}, given by {exhibit.donor}"
  facts = museum.facts_about(object).sorted_by(((_, fact)) => fact.verdict() is none)
  if facts.is_empty() { text.add("\n  Nothing is known. Type: vouch {object} FACT") }
  for (about, fact) in facts { text.add("\n  {wording.fact(object, about, fact)}") }

  text
}

fn scores(state: State, name: PlayerName) -> Text {
  you = state.player(name)
  """
    Solvers: {leaders(state, player => player.passages)}
    Contributors: {leaders(state, player => player.credit)}
    You have {you.passages.with_noun("passage", "passages")} and {you.credit} credit.
    """
}

// Ties are in alphabetical order.
fn leaders(state: State, score: fn(Player) -> Size) -> Text {
  ranked = state.players.all()
    .map(row => (row.key(), score(row.value())))
    .filter(((_, points)) => points > 0)
    .sorted_by(((_, points)) => -points)
  if ranked.is_empty() { return "nobody yet" }
  ranked.first_items(leaders_shown).map(((name, points)) => "{name} {points}").join(", ")
}
