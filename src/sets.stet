// The piles that began equal, and so change size only together.
import ./game { Game, Track }

// described has the tracks as they began, however the game changes. `Sets {}` has no sets.
pub data Sets { described: List<Track> = [] }

pub fn Sets.of(game: Game) -> Sets {
  // Piles of one size are joined, and nothing else is.
  claim every a, one in game.tracks {
    every b, other in game.tracks {
      result.joins(a, b) == (a == b or are_equal_piles(one, other))
    }
  }

  Sets { described: game.tracks }
}

spec fn are_equal_piles(one: Track, other: Track) -> Bool {
  one.kind is :pile and other.kind is :pile and one.size == other.size
}

// Piles that began equal are equal now.
pub spec fn is_still_even(began: [Track], now: [Track]) -> Bool {
  now.size == began.size and every a, one in began {
    every b, other in began {
      not are_equal_piles(one, other) or now[a].size == now[b].size
    }
  }
}

// Whether these are one track, or piles of one set.
pub fn Sets.joins(self, a: Int, b: Int) -> Bool {
  claim if @described.is_empty() { result == (a == b) }

  a == b or (@pile_size(a) is some(size) and @pile_size(b) == size)
}

fn Sets.pile_size(self, at: Int) -> Int? {
  track = try @described.get(at)
  if track.kind is :pile { Int(track.size) } else { none }
}

// Returns the track's set in the description's order, or the track alone if it's in none.
pub fn Sets.group(self, game: Game, track: Size) -> List<Size> {
  claim every at: Size {
    result.has(at) == (at < game.tracks.size and @joins(track, at))
  }

  claim every later in 1..result.size { result[later - 1] < result[later] }

  List.filled_by(game.tracks.size, at => Size(at)).filter(at => @joins(track, at))
}

pub fn Sets.is_alone(self, game: Game, track: Int) -> Bool {
  claim result == not @is_in_one(game, track)

  every at in 0..game.tracks.size { at == track or not @joins(track, at) }
}

pub spec fn Sets.is_in_one(self, game: Game, track: Int) -> Bool {
  any other in 0..game.tracks.size { other != track and @joins(track, other) }
}
