// Writes a changed game in the teachers' own words, by editing their description.
import ./description { Line, Span }
import ./game { Game, Kind }

// Puts words in place of a part of the description.
type Edit { place: Span, words: Text }

// changed is what some changes made of the game that the text describes.
pub fn rewrite(text: Str, changed: Game) -> Text {
  lines = description.split_lines(text)
  track_lines = lines.filter(line => Kind.from_name(line.keyword) is not none)
  face_lines = lines.filter(line => line.keyword == "face")
  edits = new_sizes(track_lines, changed) + new_faces(text, face_lines, changed)

  var rewritten = "", at = 0
  for Edit { place, words } in edits.sorted_by(one => one.place.start) {
    rewritten.add("{text[at..place.start]}{words}")
    at = place.end
  }

  rewritten.add(text[at..])
  add_lines(edit rewritten, new_have_lines(text, lines, track_lines, changed))
  rewritten
}

fn new_sizes(track_lines: [Line], changed: Game) -> List<Edit> {
  var edits = List<Edit>()
  for at, line in track_lines {
    size = changed.tracks[at].size
    if line.words[1].to_int() != size {
      edits.push(Edit { place: line.places[1], words: "{size}" })
    }
  }

  edits
}

// A redrawn face is spelled as the teachers wrote the one that it copies.
fn new_faces(text: Str, face_lines: [Line], changed: Game) -> List<Edit> {
  var edits = List<Edit>()
  for at, line in face_lines {
    face = changed.faces[at]
    if line.words.join(" ") == face.text { continue }

    copied = face_lines.first_where(other => other.words.join(" ") == face.text)
      else panic("a face is only ever redrawn like another")
    edits.push(Edit { place: all_words(line), words: typed(text, all_words(copied)) })
  }

  edits
}

// Without a have line, objects that the game no longer uses would be forgotten.
fn new_have_lines(text: Str, lines: [Line], track_lines: [Line], changed: Game) -> List<Text> {
  var counted = Set.of(lines.filter(line => line.keyword == "have").map(line => line.words[1]))
  var added = List<Text>()
  for at, line in track_lines {
    objects = changed.tracks[at].objects else continue
    owned = changed.owned.get(objects) else panic("whatever a game uses is owned")
    if game.needed(changed.tracks, objects) < owned and counted.add(objects) {
      word = line.words.find(objects) else panic("a track's line names its objects")
      added.push("have {owned} {typed(text, line.places[word])}")
    }
  }

  added
}

// The lines end as the text's own do.
fn add_lines(edit text: Text, lines: [Text]) {
  line_break = ["\r\n", "\n", "\r"].first_where(one => text.contains(one)) else "\n"
  for line in lines {
    if not text.ends_with("\n") and not text.ends_with("\r") { text.add(line_break) }
    text.add("{line}{line_break}")
  }
}

fn all_words(line: Line) -> Span {
  Span { start: line.places[0].start, end: line.places[line.places.size - 1].end }
}

fn typed(text: Str, place: Span) -> Str { text[place.start..place.end] }
