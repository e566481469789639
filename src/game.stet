// A game as the teachers describe it.

// The limit keeps the squares that the habits compare inside an Int.
pub const max_amount = 1_000_000_000
pub type Amount = Int where 1 <= it <= max_amount

// Piles and paths are the children's jobs. They win by finishing every job before any storm
// arrives.
pub table Kind | is_job: Bool | piece: Str {
  pile         | true         | "piece"
  path         | true         | "step"
  storm        | false        | "step"
}

// Anything that counts down to zero as the game is played.
pub data Track {
  name: Text,
  kind: Kind,
  size: Amount,
  objects: Text? = none,  // What each piece or step is made of. It's none for chalk.
  after: Size? = none,    // The path that has to be walked before this job can be started.
}

// A verb that counts down takes its track nearer to the end, and the others undo that.
pub table Verb | kind: Kind | counts_down: Bool {
  gather       | :pile      | true
  spill        | :pile      | false
  walk         | :path      | true
  slip         | :path      | false
  advance      | :storm     | true
  calm         | :storm     | false
}

pub data Action { verb: Verb, track: Size, amount: Amount }

// The actions are all done, in order. A rest has none. Words that have an "any" make one choice for
// each track that it could mean.
//
// A choice is marked only where it plays differently for it, so that faces which differ just in how
// they're written have equal choices.
pub data Choice {
  actions: List<Action>,
  any_at: Size? = none,     // The action that was written with "any".
  is_forced: Bool = false,  // There's no "or", so its first action needn't do anything.
}

// The child picks one of the choices.
pub data Decision { choices: List<Choice> }

// The child makes each decision in turn. text is how the teachers put it.
pub data Face { text: Text, decisions: List<Decision> }

pub data Game {
  tracks: List<Track>,
  faces: List<Face>,
  owned: Map<Text, Int>,  // How many of each object the teachers have, including those in play.
}

// Returns how many of these objects it takes to set the tracks up.
pub fn needed(tracks: [Track], objects: Str) -> Int {
  tracks.sum(track => if track.objects == objects { track.size } else { 0 })
}
