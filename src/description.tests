const smallest_game = "pile cones 2\nstorm rain 3\n"

// Returns what's wrong with a line that's added to a good game.
fn mistake_in(line: Str) -> Text {
  _ = parse("{smallest_game}{line}") catch mistake {
    expect mistake.line == smallest_game.lines().size + line.lines().size
    return mistake.message
  }

  "nothing"
}

test "piles are made of objects, and paths of chalk, unless the line says otherwise" {
  described = parse("""
    path bridge 2 using stones
    path hill 1 after bridge
    pile cones 4
    pile berries 3 using stones after hill
    pile drawings 2 using chalk
    storm rain 6
    """)

  expect described.tracks == [
    Track { name: "bridge", kind: :path, size: 2, objects: "stones" },
    Track { name: "hill", kind: :path, size: 1, after: 0 },
    Track { name: "cones", kind: :pile, size: 4, objects: "cones" },
    Track { name: "berries", kind: :pile, size: 3, objects: "stones", after: 1 },
    Track { name: "drawings", kind: :pile, size: 2 },
    Track { name: "rain", kind: :storm, size: 6 },
  ]
  expect described.owned == Map.of_pairs([("stones", 5), ("cones", 4)])
}

test "a have line counts the objects in play too, and can come first" {
  expect parse("have 7 cones\n{smallest_game}").owned.get("cones") == 7
}

test "capitals, comments, blank lines and a byte-order mark make no difference" {
  expect parse("\u{feff}# Ours\r\n\r\n Pile\tCÖNES 2 # big ones\r\nSTORM rain 3").tracks
    == parse("pile cönes 2\nstorm rain 3").tracks
}

test "a mistake in a pile or a path is explained" {
  expect mistake_in("heap sticks 2") == "a line starts with pile, path, storm or have"
  expect mistake_in("pile sticks") == "write 'pile NAME NUMBER'"
  expect mistake_in("pile 2 sticks") == "'2' can't be a name"
  expect mistake_in("pile any 2") == "'any' can't be a name"
  expect mistake_in("pile a\u{1b}b 2") == "a name can't have a control character"
  expect mistake_in("path Cones 2") == "'cones' is named twice"
  expect mistake_in("pile sticks 2 after rain") == "there's no path called 'rain' above this line"
  expect mistake_in("path loop 2 after loop") == "there's no path called 'loop' above this line"
  expect mistake_in("storm wind 2 after x") == "only 'using OBJECTS' can follow the number"
  expect mistake_in("path lane 2 steps")
    == "only 'using OBJECTS' and then 'after PATH' can follow the number"
}

test "a number is from 1 to a billion" {
  number = each("0", "-1", "two", "1.5", "1000000001", "99999999999999999999999")
  expect mistake_in("pile sticks {number}") == "'{number}' isn't a number from 1 to 1,000,000,000"
  expect mistake_in("pile sticks 1000000000") == "nothing"
}

test "a mistake in what the teachers have is explained" {
  expect mistake_in("have cones") == "write 'have NUMBER OBJECTS'"
  expect mistake_in("have 1 cones") == "the game needs 2 cones, not 1"
  expect mistake_in("have 2 cones") == "nothing"
  expect mistake_in("have 5 cone") == "nothing in the game uses 'cone'"
  expect mistake_in("have 5 chalk") == "chalk isn't counted"
  expect mistake_in("have 5 cones\nhave 6 cones") == "'cones' are counted twice"
}

test "a game needs a pile and a storm" {
  expect parse("") fails Mistake { line: none, .. }
  expect parse("pile cones 2") fails Mistake { line: none, .. }
}
