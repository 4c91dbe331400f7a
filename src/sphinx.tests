import system { FakeDisk }
import server/saved_state
import ./worlds

with Fs, Disk, FileInfo, FileControl = FakeDisk.new()

test "when a search runs out of steps, she tries harder, unless the museum has changed" {
  with saved_state.Store = database.open_in("data", saved_state.Options {}) {
    change((state, _) => worlds.stock(edit state.museum, worlds.drawn(["yn", "yy", "nn"])))

    snapshot = database.state()
    expect search(snapshot, 1) is :needs_effort
    expect think(snapshot, 1) is :found(_)

    change((state, now) => state.museum.add("saw", "ann", now))
    expect think(snapshot, 1) is :needs_effort
    expect think(database.state(), 1) is :none_left
  }
}
