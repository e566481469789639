import random
import ./changes
import ./toys { varied_toy }

// Makes the changes that have these words, one after another.
fn saved(text: Str, steps: [Str]) -> Text {
  var changed = description.parse(text)
  for words in steps {
    offered = changes.candidates(changed)
    step = offered.first_where(one => one.suggestion.words == words) else panic("it's not offered")
    changed = step.game
  }

  rewritten = rewrite(text, changed)
  expect description.parse(rewritten) == changed
  rewritten
}

const ours = """
  # 2 piles, and rain 09.
  FACE  Gather  Any\t# pile 2
  face advance rain  # grey

  Pile Straße2 2   # 2 of them
  \tpile nuts 3 using Stones
  storm rain 09 using stones
  face gather NUTS

  """

test "a game that isn't changed is saved as it was" {
  expect saved(ours, []) == ours
  there_and_back = ["take a step from rain (9 to 8)", "add a step to rain (8 to 9)"]
  expect saved(ours, there_and_back) == ours
}

test "only a size's number is rewritten" {
  expect saved(ours, ["move one from nuts (3 to 2) to rain (9 to 10)"])
    == ours.replace("nuts 3", "nuts 2").replace("09 using", "10 using")
}

test "a redrawn face is spelled like the one that it copies, and keeps its own comment" {
  second_storm_face = "face advance 2 rain\n"
  expect saved(ours + second_storm_face, ["redraw face 2 as 'gather any'"])
    == ours.replace("advance rain", "Gather  Any") + second_storm_face
}

test "a face can be copied and then redrawn itself" {
  steps = ["redraw face 3 as 'gather any'", "redraw face 1 as 'advance rain'"]
  expect saved(ours, steps)
    == ours.replace("Gather  Any", "advance rain").replace("gather NUTS", "Gather  Any")
}

test "objects that are no longer all in use get one have line" {
  steps = [
    "take a step from rain (9 to 8)",
    "take a piece from nuts (3 to 2)",
    "take a piece from strasse2 (2 to 1)",
  ]
  expect saved(ours, steps)
    == ours.replace("2 2", "2 1").replace("nuts 3", "nuts 2").replace("09 using", "8 using")
      + "have 2 Straße2\nhave 12 Stones\n"
}

test "chalk that's drawn with gets none, and nor does what has one already" {
  text = "pile chalk 2\npile nuts 2\nstorm rain 2 using chalk\nface rest\nHave 2 NUTS"
  steps = ["take a step from rain (2 to 1)", "take a piece from nuts (2 to 1)"]
  expect saved(text, steps) == text.replace("nuts 2", "nuts 1").replace("rain 2", "rain 1")
  expect saved(text, ["take a piece from chalk (2 to 1)"]).ends_with("NUTS\nhave 2 chalk\n")
}

test "a have line isn't swallowed by a last comment, and ends as the other lines do" {
  line_break = each("\n", "\r\n", "\r")
  text = "\u{feff}pile nuts 2\nstorm rain 2\nface rest # ours".replace("\n", line_break)
  expect saved(text + each("", line_break), ["take a piece from nuts (2 to 1)"])
    == "{text.replace("nuts 2", "nuts 1")}{line_break}have 2 nuts{line_break}"
}

test "more than a billion objects are still ours" {
  text = "pile gems 3 using stones\nstorm rain 1000000000 using stones\nface gather gems\n"
  expect saved(text, ["take a piece from gems (3 to 2)"]).ends_with("\nhave 1000000003 stones\n")
}

const gaps: List<Text> = [" ", "  ", "\t", "\u{a0}", "\u{3000} "]
const ends: List<Text> = ["\n", "\r\n", "\r", "\u{c}", "\u{2028}", "\n\n ", " # pile 1\r\n", "#é\n"]

// Returns the same game with capitals, comments and every kind of space and line break.
fn untidy(text: Str, edit rng: random.Rng) -> Text {
  var written: Text = ["", "\u{feff}", "\u{feff}\r\n"][rng.below(3)]
  for line in text.lines() {
    for word in line.words() {
      written.add(gaps[rng.below(gaps.size)])
      written.add(if rng.below(3) == 0 { word.upper_ascii() } else { word })
    }

    written.add(ends[rng.below(ends.size)])
  }

  written
}

type Steps = Int where 0 <= it <= 6

test "after any changes, the saved game reads back as the changed one" (seed: u64, steps: Steps) {
  var rng = random.new(seed)
  text = untidy(varied_toy(seed, 100_000).text(), edit rng)
  var changed = description.parse(text)
  for _ in 0..steps {
    offered = changes.candidates(changed)
    if not offered.is_empty() { changed = offered[rng.below(offered.size)].game }
  }

  rewritten = rewrite(text, changed)
  expect description.parse(rewritten) == changed
  expect [" # pile 1\r\n", "#é\n"].all(comment => rewritten.count(comment) == text.count(comment))
  expect (rewritten == text) == (changed == description.parse(text))
}
