// The games that a ranking counts, and what's known of each.
import ./changes { Suggestion }
import ./fraction { Fraction }
import ./trial { Trial }
import ./turn { Rules }

// A change, and its position in the list of candidates.
pub data Numbered { number: Int, change: Suggestion }

// A game to count, and the changes that make it but for its names. The game as it is has none.
pub data Entry { rules: Rules, changes: List<Numbered> }
pub data Placing { entry: Entry, trial: Trial }

pub fn least_miss(placing: Placing) -> read Fraction { placing.trial.miss.low }
pub fn greatest_miss(placing: Placing) -> read Fraction { placing.trial.miss.high }
