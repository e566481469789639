// The limits that the teachers can put on changes.
import ./changes { Change }

// The tracks that keep their sizes, by position, and whether the die keeps its faces.
pub data Keep { tracks: List<Size> = [], die: Bool = false }

pub fn Keep.allows(self, change: Change) -> Bool {
  match change {
    :remove(track) | :add(track) => not @tracks.has(track)
    :move(from, to) => not @tracks.has(from) and not @tracks.has(to)
    :redraw(_, _) => not @die
  }
}
