// Reads the text in which teachers describe a game. README.md has the format.
import unicode
import ./game { Action, Amount, Choice, Decision, Face, Game, Kind, Track, Verb }

// line is none if the mistake is that something's missing.
pub data Mistake { line: Int?, message: Text }

// What's "using chalk" is drawn, and takes no objects. A pile that's called chalk is sticks of it.
const chalk = "chalk"
const reserved_words: List<Text> = ["any", "and", "or", "then", "rest", "using", "after"]

// A line that isn't blank, without its comment, in lower case. places has where each of the words
// is in the description.
pub data Line { number: Int, keyword: Text, words: List<Text>, places: List<Span> }

// The bytes from start up to end.
pub data Span { start: Size, end: Size }

fn Line.mistake(self, take message: Text) -> Mistake { Mistake { line: @number, message } }

pub fn parse(text: Str) -> Game {
  var track_lines = List<Line>(), face_lines = List<Line>(), have_lines = List<Line>()
  for line in take split_lines(text) {
    match line.keyword {
      "pile" | "path" | "storm" => track_lines.push(line)
      "face" => face_lines.push(line)
      "have" => have_lines.push(line)
      else => fail line.mistake("a line starts with pile, path, storm, face or have")
    }
  }

  var tracks = List<Track>()
  for line in track_lines { tracks.push(parse_track(line, tracks)) }
  faces = face_lines.map(line => parse_face(line, tracks))
  owned = parse_owned(have_lines, tracks)

  if not tracks.any(track => track.kind is :pile) { fail missing("pile pinecones 4") }
  if not tracks.any(track => track.kind is :storm) { fail missing("storm rain 6") }
  if faces.is_empty() { fail missing("face gather any") }

  Game { tracks, faces, owned }
}

fn missing(example: Str) -> Mistake {
  Mistake { line: none, message: "the game needs a line such as '{example}'" }
}

pub fn split_lines(text: Str) -> List<Line> {
  plain = text.trim_prefix("\u{feff}").replace("\r\n", "\n")
  var lines = List<Line>(), at: Size = 0
  for index, line in unicode.split_where(plain, is_line_break) {
    var in_line = find_next(text, edit at, line).start
    typed = unicode.words(line.cut('#').0)
    if typed.is_empty() { continue }

    var words = typed.map(word => unicode.name_key(word))
    places = typed.map(word => find_next(text, edit in_line, word))
    keyword = words.remove(0)
    lines.push(Line { number: index + 1, keyword, words, places: places[1..] })
  }

  lines
}

// Returns the place of a line or a word that comes next in the text, and moves past it.
fn find_next(text: Str, edit at: Size, part: Str) -> Span {
  start = at + (text.bytes[at..].find_bytes(part) else panic("it was split from this text"))
  at = start + part.size
  Span { start, end: at }
}

// A word processor may end a line with any of these.
fn is_line_break(char: Char) -> Bool {
  char is '\n' | '\r' | '\u{b}' | '\u{c}' | '\u{85}' | '\u{2028}' | '\u{2029}'
}

// Reads a line such as "pile berries 3 using pebbles after bridge".
fn parse_track(line: Line, earlier: [Track]) -> Track {
  kind = Kind.from_name(line.keyword) else panic("parse picks these lines by their keyword")
  [name, size, ..] = line.words else fail line.mistake("write '{kind.name} NAME NUMBER'")
  check_name(line, name)
  if earlier.any(track => track.name == name) { fail line.mistake("'{name}' is named twice") }

  var track = Track { name, kind, size: parse_amount(line, size) }
  if kind is :pile { track.objects = name }

  var rest = line.words[2..]
  if rest is ["using", objects, ..] {
    check_name(line, objects)
    track.objects = if objects == chalk { none } else { objects }
    rest = rest[2..]
  }

  // The path has to come first, so that two paths can't wait for each other.
  if kind.is_job and rest is ["after", path, ..] {
    track.after = earlier.find_where(other => other.name == path and other.kind is :path)
      else fail line.mistake("there's no path called '{path}' above this line")
    rest = rest[2..]
  }

  if not rest.is_empty() {
    allowed = if kind.is_job { "'using OBJECTS' and then 'after PATH'" } else { "'using OBJECTS'" }
    fail line.mistake("only {allowed} can follow the number")
  }

  track
}

// Reads a line such as "face gather any or gather 2 cones and advance rain then walk bridge".
// "and" binds most tightly, and "then" least.
fn parse_face(line: Line, tracks: [Track]) -> Face {
  decisions = split_at(line.words, "then").map(words => {
    parts = split_at(words, "or")
    Decision { choices: parts.flat_map(part => parse_choices(line, part, tracks, parts.size > 1)) }
  })

  Face { text: line.words.join(" "), decisions }
}

// Keeps the empty parts, so that a stray separator is noticed.
fn split_at(words: [Text], separator: Str) -> List<List<Text>> {
  var parts: List<List<Text>> = [[]]
  for word in words {
    if word == separator { parts.push([]) } else { parts[parts.size - 1].push(word) }
  }

  parts
}

// Returns one choice, or if the words have "any", one for each track that it could mean.
fn parse_choices(line: Line, words: [Text], tracks: [Track], has_or: Bool) -> List<Choice> {
  if words is ["rest"] { return [Choice { actions: [] }] }
  if words.count(word => word == "any") > 1 {
    fail line.mistake("to pick twice, put 'then' between the two 'any's")
  }

  parts = split_at(words, "and").map(part => parse_actions(line, part, tracks))
  var spelled_out: List<List<Action>> = [[]]
  for meanings in parts {
    spelled_out = spelled_out.flat_map(actions => meanings.map(action => actions + [action]))
  }

  any_at = parts.find_where(meanings => meanings.size > 1)
  spelled_out.map(actions => marked(actions, any_at, has_or))
}

// Returns a choice with just those marks that make a difference to how it plays. any_at is none if
// there's no "any", or it has only one name.
fn marked(actions: [Action], any_at: Int?, has_or: Bool) -> Choice {
  // A storm can always advance. And if a first "any" can do nothing, no action with its verb can.
  verb = actions[0].verb
  needs_forcing =
    verb is not :advance and actions[1..].any(later => later.verb != verb or any_at != 0)
  var choice = Choice { actions, is_forced: not has_or and needs_forcing }

  // "advance any" means every storm, even one that has arrived. The first action of a choice that
  // isn't forced has to do something anyway.
  if any_at is some(at) and actions[at].verb is not :advance and (at > 0 or choice.is_forced) {
    choice.any_at = at
  }

  choice
}

// Reads words such as "gather 2 cones", and returns each action that they could mean.
fn parse_actions(line: Line, words: [Text], tracks: [Track]) -> List<Action> {
  if not 2 <= words.size <= 3 {
    fail line.mistake("expected 'rest', or an action such as 'gather any' or 'advance 2 rain'")
  }

  verb = Verb.from_name(words[0])
    else fail line.mistake("'{words[0]}' isn't one of {Verb.all.map(verb => verb.name).join(", ")}")
  amount = if words.size == 3 { parse_amount(line, words[1]) } else { 1 }
  name = words[words.size - 1]

  var actions = List<Action>()
  for index, track in tracks {
    if track.kind == verb.kind and (name == "any" or name == track.name) {
      actions.push(Action { verb, track: index, amount })
    }
  }

  if actions.is_empty() {
    which = if name == "any" { "" } else { " called '{name}'" }
    fail line.mistake("there's no {verb.kind.name}{which} to {verb.name}")
  }

  actions
}

fn check_name(line: Line, name: Str) {
  if reserved_words.has(name) or is_number(name) { fail line.mistake("'{name}' can't be a name") }
  if name.char_list().any(char => char.is_unsafe_to_print()) {
    fail line.mistake("a name can't have a control character")
  }
}

fn is_number(word: Str) -> Bool { word.bytes.all(byte => byte.is_digit()) }

fn parse_amount(line: Line, word: Str) -> Amount {
  if word.parse_digits(10) is some(number) and Amount.of(number) is some(amount) { return amount }
  fail line.mistake("'{word}' isn't a number from 1 to {game.max_amount.with_commas()}")
}

// Objects that several tracks share can come to more than an Amount, and a saved game has to be
// able to say how many there were.
fn parse_count(line: Line, word: Str, sharing: Int) -> Int {
  if word.parse_digits(10) is some(number) and 1 <= number <= game.max_amount * sharing {
    return Int(number)
  }

  parse_amount(line, word)
}

// Reads the lines such as "have 12 pinecones". Without one, there are just enough for the game.
fn parse_owned(lines: [Line], tracks: [Track]) -> Map<Text, Int> {
  var owned = Map<Text, Int>()
  for line in lines {
    [number, objects] = line.words else fail line.mistake("write 'have NUMBER OBJECTS'")
    count = parse_count(line, number, tracks.count(track => track.objects == objects))
    needed = game.needed(tracks, objects)
    if needed == 0 and objects == chalk { fail line.mistake("chalk isn't counted") }
    if needed == 0 { fail line.mistake("nothing in the game uses '{objects}'") }
    if owned.has(objects) { fail line.mistake("'{objects}' are counted twice") }
    if count < needed {
      fail line.mistake("the game needs {needed} {objects}, not {count}")
    }

    owned[objects] = count
  }

  for track in tracks {
    if track.objects is some(objects) and not owned.has(objects) {
      owned[objects] = game.needed(tracks, objects)
    }
  }

  owned
}
