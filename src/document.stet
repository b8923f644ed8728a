// Splits marked text into prose and marks, and puts it back together byte for byte.
import ./direction { Side, View }
import ./mark { Mark }

pub const byte_order_mark = "\u{feff}"

// Both count from 1.
pub data Place { line: Int, column: Int }

pub fn Place.is_before(self, other: Place) -> Bool { (@line, @column) < (other.line, other.column) }

// The place that follows this many of a line's characters. A byte-order mark that starts the text
// isn't a column, since an editor doesn't show it.
fn place_in(line: Str, line_number: Int, characters: Int) -> Place {
  is_past_mark = line_number == 1 and characters > 0 and line.starts_with(byte_order_mark)
  Place { line: line_number, column: 1 + characters - Int(is_past_mark) }
}

// The place of each of these characters, which are counted from the start of the text and in order.
pub fn places_of(text: Str, positions: [Int]) -> List<Place> {
  claim result.size == positions.size

  var places = List<Place>(), rest = text
  var line: Str = "", line_number = 0, line_start = 0, line_end = 0
  for position in positions {
    while position >= line_end and not rest.is_empty() {
      (line, rest) = split_first_line(rest)
      line_number += 1
      (line_start, line_end) = (line_end, line_end + line.char_count())
    }

    places.push(place_in(line, line_number, position - line_start))
  }

  places
}

// The line keeps its line break.
fn split_first_line(text: Str) -> (Str, Str) {
  size = if text.find('\n') is some(at) { at + 1 } else { text.size }
  (text[..size], text[size..])
}

pub type Brace = Char where it is '{' | '}'

pub type Content =
  | prose(Text)   // It never goes past the end of its line.
  | brace(Brace)  // It's written doubled.
  | mark(Mark)

// `only` is the hand of the passage that the piece is in, which takes in its {end only}.
pub data Piece { place: Place, content: Content, only: Side? }

// Whether it's meant for this hand's sheet. With no hand, that's just what both sheets share.
pub fn Piece.is_for(self, hand: Side?) -> Bool { @only is none or @only == hand }

// Something to tell the writer about their text.
pub data Remark { place: Place, message: Text }

pub data Refused { reasons: List<Remark> }

type Unreadable { message: Text }

const braces = ascii_set(`{}`)

// The marked text that the pieces stand for.
pub spec fn source_of(pieces: [Piece]) -> [u8] { pieces.flat_map(piece => spelling(piece.content)) }

spec fn spelling(content: Content) -> [u8] {
  match content {
    :prose(prose) => prose.bytes
    :brace(brace) => "{brace}{brace}".bytes
    :mark(marked) => marked.text().bytes
  }
}

pub spec fn know_their_passages(pieces: [Piece]) -> Bool {
  every at, piece in pieces { piece.only == open_passage(pieces[..at]) }
}

pub spec fn lines_ascend(pieces: [Piece]) -> Bool {
  every at, piece in pieces {
    every earlier in pieces[..at] { earlier.place.line <= piece.place.line }
  }
}

spec fn ascend_to(pieces: [Piece], last_line: Int) -> Bool {
  lines_ascend(pieces) and every piece in pieces { piece.place.line <= last_line }
}

// The hand of the latest {only …}, unless an {end only} has followed it.
pub spec fn open_passage(pieces: [Piece]) -> Side? {
  last = pieces.last() else return none
  if last.content is :mark(:only(side)) { return side }
  if last.content is :mark(:end_only) { none } else { open_passage(pieces[..pieces.size - 1]) }
}

pub spec fn facing_after(pieces: [Piece], at_first: View?) -> View? {
  last = pieces.last() else return at_first
  if last.content is :mark(:facing(view)) { return view }
  facing_after(pieces[..pieces.size - 1], at_first)
}

// Fails with the first mistake on every line that has one.
pub fn read(text: Str) -> List<Piece> {
  claim if succeeds { source_of(result) == text.bytes }
  claim if succeeds { know_their_passages(result) and lines_ascend(result) }

  var pieces = List<Piece>(), reasons = List<Remark>()
  var rest = text, line_number = 0
  while not rest.is_empty() {
    invariant if reasons.is_empty() { source_of(pieces) + rest.bytes == text.bytes }
    invariant ascend_to(pieces, line_number)

    (line, after) = split_first_line(rest)
    line_number += 1
    read_line(line, line_number, edit pieces) catch reason { reasons.push(reason) }
    rest = after
  }

  if not reasons.is_empty() { fail Refused { reasons } }
  pieces
}

pub fn write(pieces: [Piece]) -> Text {
  claim result.bytes == source_of(pieces)

  var text = ""
  for piece in pieces {
    match piece.content {
      :prose(prose) => text.add(prose)
      :brace(brace) => text.add("{brace}{brace}")
      :mark(marked) => text.add(marked.text())
    }
  }

  text
}

fn read_line(line: Str, line_number: Int, edit pieces: List<Piece>) {
  claim if succeeds { source_of(pieces) == source_of(old pieces) + line.bytes }
  claim if know_their_passages(old pieces) { know_their_passages(pieces) }
  claim if ascend_to(old pieces, line_number) { ascend_to(pieces, line_number) }

  var rest = line, characters = 0
  while not rest.is_empty() {
    place = place_in(line, line_number, characters)
    (content, size) = read_first(rest) catch e { fail Remark { place, message: e.message } }
    pieces.push(Piece { place, content, only: passage_after(pieces) })

    // Most lines are one piece, and needn't be counted.
    if size < rest.size { characters += rest[..size].char_count() }
    rest = rest[size..]
  }
}

fn passage_after(pieces: [Piece]) -> Side? {
  last = try pieces.last()
  match last.content {
    :mark(:only(side)) => side
    :mark(:end_only) => none
    else => last.only
  }
}

// Returns what the text begins with, and how many bytes that takes.
fn read_first(text: Str) -> (Content, Int) {
  claim if succeeds {
    0 <= result.1 <= text.size and spelling(result.0) == text.bytes[..result.1]
  }

  prose_size = text.bytes.find_in(braces) else text.size
  if prose_size > 0 { return (:prose(text[..prose_size]), prose_size) }
  if text.starts_with(`{{`) or text.starts_with(`}}`) { return (:brace(Char(text[0])), 2) }
  if text.starts_with("}") {
    fail Unreadable { message: "this } closes no mark; write }} for a brace" }
  }

  (inside, after) = text[1..].cut('}')
  if after is none or inside.has('{') {
    fail Unreadable { message: `this mark isn't closed on its line; write {{ for a brace` }
  }

  size = inside.size + 2
  marked = mark.parse(inside) catch e { fail Unreadable { message: "{text[..size]}: {e.message}" } }

  // A mirrored mark has no memory of its spelling, so 6/8 would come back as 3/4.
  if marked.text() != text[..size] { fail Unreadable { message: "write this as {marked.text()}" } }
  (:mark(marked), size)
}
