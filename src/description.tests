const smallest_game = "pile cones 2\nstorm rain 3\nface rest\n"

// Returns what's wrong with a line that's added to a good game.
fn mistake_in(line: Str) -> Text {
  _ = parse("{smallest_game}{line}") catch mistake {
    expect mistake.line == smallest_game.lines().size + line.lines().size
    return mistake.message
  }

  "nothing"
}

test "piles are made of objects, and paths of chalk, unless the line says otherwise" {
  described = parse("""
    path bridge 2 using stones
    path hill 1 after bridge
    pile cones 4
    pile berries 3 using stones after hill
    pile drawings 2 using chalk
    storm rain 6
    face rest
    """)

  expect described.tracks == [
    Track { name: "bridge", kind: :path, size: 2, objects: "stones" },
    Track { name: "hill", kind: :path, size: 1, after: 0 },
    Track { name: "cones", kind: :pile, size: 4, objects: "cones" },
    Track { name: "berries", kind: :pile, size: 3, objects: "stones", after: 1 },
    Track { name: "drawings", kind: :pile, size: 2 },
    Track { name: "rain", kind: :storm, size: 6 },
  ]
  expect described.owned == Map.of_pairs([("stones", 5), ("cones", 4)])
}

test "a have line counts the objects in play too, and can come first" {
  expect parse("have 7 cones\n{smallest_game}").owned.get("cones") == 7
}

test "capitals, comments, blank lines and a byte-order mark make no difference" {
  expect parse("\u{feff}# Ours\r\n\r\n Pile\tCÖNES 2 # big ones\r\nSTORM rain 3\nFace Rest").tracks
    == parse("pile cönes 2\nstorm rain 3\nface rest").tracks
}

test "a mistake in a pile or a path is explained" {
  expect mistake_in("heap sticks 2") == "a line starts with pile, path, storm, face or have"
  expect mistake_in("pile sticks") == "write 'pile NAME NUMBER'"
  expect mistake_in("pile 2 sticks") == "'2' can't be a name"
  expect mistake_in("pile any 2") == "'any' can't be a name"
  expect mistake_in("pile a\u{1b}b 2") == "a name can't have a control character"
  expect mistake_in("path Cones 2") == "'cones' is named twice"
  expect mistake_in("pile sticks 2 after rain") == "there's no path called 'rain' above this line"
  expect mistake_in("path loop 2 after loop") == "there's no path called 'loop' above this line"
  expect mistake_in("storm wind 2 after x") == "only 'using OBJECTS' can follow the number"
  expect mistake_in("path lane 2 steps")
    == "only 'using OBJECTS' and then 'after PATH' can follow the number"
}

test "a number is from 1 to a billion" {
  number = each("0", "-1", "two", "1.5", "1000000001", "99999999999999999999999")
  expect mistake_in("pile sticks {number}") == "'{number}' isn't a number from 1 to 1,000,000,000"
  expect mistake_in("pile sticks 1000000000") == "nothing"
}

test "a mistake in what the teachers have is explained" {
  expect mistake_in("have cones") == "write 'have NUMBER OBJECTS'"
  expect mistake_in("have 1 cones") == "the game needs 2 cones, not 1"
  expect mistake_in("have 2 cones") == "nothing"
  expect mistake_in("have 5 cone") == "nothing in the game uses 'cone'"
  expect mistake_in("have 5 chalk") == "chalk isn't counted"
  expect mistake_in("have 5 cones\nhave 6 cones") == "'cones' are counted twice"
}

test "a have line can count a billion for each track that uses the objects" {
  wind = "storm wind 1000000000 using cones"
  expect parse("{smallest_game}{wind}\nhave 2000000000 cones").owned.get("cones") == 2_000_000_000
  expect mistake_in("{wind}\nhave 2000000001 cones")
    == "'2000000001' isn't a number from 1 to 1,000,000,000"
  expect mistake_in("have 1000000001 cones")
    == "'1000000001' isn't a number from 1 to 1,000,000,000"
}

test "'and' binds more tightly than 'or', and 'or' than 'then'" {
  text = "gather 2 cones and advance rain or rest then calm rain"
  gamble = Choice {
    actions: [
      Action { verb: :gather, track: 0, amount: 2 },
      Action { verb: :advance, track: 1, amount: 1 },
    ],
  }

  calm = Choice { actions: [Action { verb: :calm, track: 1, amount: 1 }] }
  decisions: List<Decision> = [
    Decision { choices: [gamble, Choice { actions: [] }] },
    Decision { choices: [calm] },
  ]

  expect parse("{smallest_game}face {text}").faces[1] == Face { text, decisions }
}

test "any is a choice among the tracks that its verb can act on" {
  tracks = "{smallest_game}path lane 2\npile sticks 2\n"
  spelled_out = "face walk lane and spill 2 cones or walk lane and spill 2 sticks"
  expect parse("{tracks}face walk lane and spill 2 any").faces[1].decisions[0].choices
    == parse("{tracks}{spelled_out}").faces[1].decisions[0].choices
      .map(choice => Choice { ..choice, any_at: 1, is_forced: true })
}

test "a mistake in a face is explained" {
  expect mistake_in(each("face", "face gather", "face gather any or", "face rest and calm rain"))
    == "expected 'rest', or an action such as 'gather any' or 'advance 2 rain'"
  expect mistake_in("face eat cones")
    == "'eat' isn't one of gather, spill, walk, slip, advance, calm"
  expect mistake_in("face gather rain") == "there's no pile called 'rain' to gather"
  expect mistake_in("face walk any") == "there's no path to walk"
  expect mistake_in("face gather 0 cones") == "'0' isn't a number from 1 to 1,000,000,000"
  expect mistake_in("face gather any and spill any")
    == "to pick twice, put 'then' between the two 'any's"
}

test "a game needs a pile, a storm and a face" {
  expect parse("storm rain 1\nface rest") fails Mistake { line: none, .. }
  expect parse("pile cones 2\nface rest") fails Mistake { line: none, .. }
  expect parse("pile cones 2\nstorm rain 1") fails Mistake { line: none, .. }
}

test "a damaged description is read or refused, and never crashes" (position: u8, byte: u8?) {
  var text = copy "path p 2\npile c 3 using s after p\nstorm r 2\nhave 4 s\n".bytes
  text.extend("face gather 2 any and advance r or rest then walk p")
  at = Int(position) % text.size
  if byte is some(other) { text[at] = other } else { text.truncate(at) }
  _ = parse(text.utf8_lossy()) catch mistake { expect not mistake.message.is_empty() }
}

// A word processor makes these, and they look like any other line break and space.
test "a line that starts after a soft line break isn't taken for part of a comment" {
  expect parse("{smallest_game}face rest # ours\u{2028}face advance rain").faces.size == 3
}

test "no-break spaces separate words" {
  text = "path creek 1\npile nuts 1 using stones\u{a0}after\u{a0}creek\n{smallest_game}"
  expect parse(text).tracks[1].after == 0
}

const line_breaks: List<Text> = [
  "\n",
  "\r\n",
  "\r",
  "\u{b}",
  "\u{c}",
  "\u{85}",
  "\u{2028}",
  "\u{2029}",
]

const spaces: List<Text> = [" ", "\t", "\u{a0}", "\u{2003}", "\u{2009}", "\u{202f}", "\u{3000}"]

test "a game and its line numbers are the same with any kind of line break and space" {
  (line_break, space) = (each(line_breaks), each(spaces))
  text = "# Ours\npath creek 2 # wide\n \npile nuts 2 using stones after creek \nstorm rain 3\n"
    + "face walk creek or gather any # twice?\nface advance rain\nhave 3 stones\n"
  typed = text.replace(" ", space).replace("\n", line_break)
  expect parse(typed) == parse(text)
  expect parse("{typed}oops") fails Mistake { line: 9, .. }
}
