// A game as the teachers describe it.

// The limit keeps the squares that the habits compare inside an Int.
pub const max_amount = 1_000_000_000
pub type Amount = Int where 1 <= it <= max_amount

// Piles and paths are the children's jobs. They win by finishing every job before any storm
// arrives.
pub table Kind | is_job: Bool | piece: Str {
  pile         | true         | "piece"
  path         | true         | "step"
  storm        | false        | "step"
}

// Anything that counts down to zero as the game is played.
pub data Track {
  name: Text,
  kind: Kind,
  size: Amount,
  objects: Text? = none,  // What each piece or step is made of. It's none for chalk.
  after: Size? = none,    // The path that has to be walked before this job can be started.
}

pub data Game {
  tracks: List<Track>,
  owned: Map<Text, Int>,  // How many of each object the teachers have, including those in play.
}

// Returns how many of these objects it takes to set the tracks up.
pub fn needed(tracks: [Track], objects: Str) -> Int {
  tracks.sum(track => if track.objects == objects { track.size } else { 0 })
}
