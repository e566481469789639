// The piles that began equal, and so change size only together.
import ./game { Game, Track }

// described has the tracks as they began, however the game changes. `Sets {}` has no sets.
pub data Sets { described: List<Track> = [] }

pub fn Sets.of(game: Game) -> Sets { Sets { described: game.tracks } }

// Whether these are one track, or piles of one set.
pub fn Sets.joins(self, a: Int, b: Int) -> Bool {
  a == b or (@pile_size(a) is some(size) and @pile_size(b) == size)
}

fn Sets.pile_size(self, at: Int) -> Int? {
  track = try @described.get(at)
  if track.kind is :pile { Int(track.size) } else { none }
}

// Returns the track's set in the description's order, or the track alone if it's in none.
pub fn Sets.group(self, game: Game, track: Size) -> List<Size> {
  List.filled_by(game.tracks.size, at => Size(at)).filter(at => @joins(track, at))
}

pub fn Sets.is_alone(self, game: Game, track: Int) -> Bool {
  every at in 0..game.tracks.size { at == track or not @joins(track, at) }
}
