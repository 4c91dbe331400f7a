import system { FakeDisk }
import server/saved_state
import ./visits { visit_of }
import ./worlds

with Fs, Disk, FileInfo, FileControl = FakeDisk.new()

// Stocks a small museum, puts Ann in line, and returns a snapshot.
fn open_the_gate() -> Frozen<State> {
  change(state => {
    worlds.stock(edit state.museum, worlds.drawn(["yn", "yy", "nn"]))
    state.line.join(visit_of("ann"))
  })

  database.state()
}

test "when a search runs out of steps, she tries harder, unless the museum has changed" {
  with saved_state.Store = database.open_in("data", saved_state.Options {}) {
    snapshot = open_the_gate()
    expect search(snapshot, 1) is :needs_effort
    expect think(snapshot, 1) is :found(_)

    change(state => state.museum.add("kite", "ann", Moment.epoch()))
    change(state => state.museum.remove("kite", "ann", Moment.epoch()))
    expect think(snapshot, 1) is :found(_)

    change(state => worlds.add_on_show(edit state.museum, "saw", "ann"))
    expect think(snapshot, 1) is :needs_effort
    expect think(database.state(), 1) is :none_left
  }
}

test "she doesn't try harder once nobody is waiting" {
  with saved_state.Store = database.open_in("data", saved_state.Options {}) {
    snapshot = open_the_gate()
    change(state => state.line.leave(visit_of("ann")))
    expect think(snapshot, 1) is :needs_effort
  }
}

test "whoever comes and goes, she tries harder exactly while someone is in line" {
  with saved_state.Store = database.open_in("data", saved_state.Options {}) {
    snapshot = open_the_gate()
    change(state => state.line.join(visit_of("bo")))
    var is_anyone_left = false
    for name in ["ann", "bo"] {
      match each(0..3) {
        0 => change(state => state.line.remove(name))
        1 => change(state => state.line.leave(visit_of(name)))
        else => is_anyone_left = true
      }
    }

    expect (think(snapshot, 1) is :found(_)) == is_anyone_left
  }
}
