// Finds what mirroring will leave alone though it may depend on the hand.
import unicode
import ./direction { Opposites }
import ./document { Piece, Place, Remark }
import ./instructions { Instructions }
import ./parts { Parts }

// These can't be marked as they are, but they're directions all the same.
const other_spellings: List<Text> = [
  "anticlockwise", "acw", "lefthand", "righthand", "lefthanded", "righthanded", "lefty", "righty",
]

const markable: List<Text> = Opposites.all.flat_map(row => ["{row.left}", "{row.right}"])
const spellings: List<List<Char>> = (markable + other_spellings).map(word => word.char_list())

// These are listed whole even with spaces or hyphens in them, so that a writer marks all of one.
const long_turns: List<List<Char>> =
  (direction.reversing_prefixes + [""]).map(prefix => "{prefix}clockwise".char_list())

table Kind    | label: Str {
  direction   | "direction"
  handed_part | "handed part"
}

pub type Finding { place: Place, kind: Kind, words: List<Char> }

pub fn Finding.remark(self) -> Remark {
  Remark { place: @place, message: "unmarked {@kind.label} \"{Text.from_chars(@words)}\"" }
}

// The findings are in the order of the text.
pub fn find(original: Instructions) -> List<Finding> {
  claim every piece in original.pieces { lists_every_direction(result, piece, original.known) }

  name_sizes = original.known.handed_name_sizes()
  var found = List<Finding>()
  for piece in original.pieces {
    found.append(find_in_piece(piece, original.known, name_sizes))
  }

  found
}

fn find_in_piece(piece: Piece, known: Parts, name_sizes: [Int]) -> List<Finding> {
  claim lists_every_direction(result, piece, known)

  match piece.content {
    :prose(prose) => {
      var found = direction_words(prose.char_list(), piece.place)
      found.append(handed_parts(prose, piece.place, known, name_sizes))
      found.sort_by(finding => finding.place.column)
      found
    }
    // A "left rail" that was never paired keeps its name, even inside a mark.
    :mark(marked) if marked is :distance(distance) and not known.is_handed(distance.part) => {
      before_name = marked.text().char_count() - distance.part.char_count() - 1
      direction_words(distance.part.char_list(), piece.place.after(before_name))
    }
    :mark(_) | :brace(_) => []
  }
}

// A word is a run of letters, so there's a "left" in "left-arm" and none in "cleft".
fn direction_words(text: [Char], place: Place) -> List<Finding> {
  claim lists_words(result, text, place.line, place.column, text.size)

  var found = List<Finding>(), start = 0
  while start < text.size {
    // The search never starts in the middle of a word.
    invariant start == 0 or start > text.size or not unicode.is_letter(text[start - 1])
    invariant lists_words(found, text, place.line, place.column, start)

    turn_end = long_turn_end(text, start)
    end = turn_end else word_end(text, start)
    if turn_end is not none or is_direction(text[start..end]) {
      found.push(Finding { place: place.after(start), kind: :direction, words: text[start..end] })
    }

    start = end + 1
  }

  found
}

fn word_end(text: [Char], start: Size) -> Size {
  require start <= text.size
  claim start <= result <= text.size
  claim every at in start..result { unicode.is_letter(text[at]) }
  claim result == text.size or not unicode.is_letter(text[result])

  var end = start
  while end < text.size and unicode.is_letter(text[end]) { end += 1 }
  end
}

fn long_turn_end(text: [Char], start: Size) -> Size? {
  require start <= text.size
  claim if result is some(end) {
    start <= end <= text.size and (end == text.size or not unicode.is_letter(text[end]))
  }

  for turn in long_turns {
    end = spread_end(text, start, turn) else continue
    if end == text.size or not unicode.is_letter(text[end]) { return end }
  }

  none
}

// Where the letters end, if they're at `start` with nothing but spaces and hyphens between them.
fn spread_end(text: [Char], start: Size, letters: [Char]) -> Size? {
  require start <= text.size
  claim if result is some(end) { start <= end <= text.size }

  var at = start
  for letter in letters {
    while start < at < text.size and direction.is_joiner(text[at]) { at += 1 }
    if at == text.size or text[at].lower_ascii() != letter { return none }
    at += 1
  }

  at
}

fn is_direction(word: [Char]) -> Bool {
  claim if is_promised(word) { result }

  prove knows_promised
  spellings.any(spelling => is_spelled(word, spelling))
}

fn is_spelled(word: [Char], spelling: [Char]) -> Bool {
  claim result == (word.map(c => c.lower_ascii()) == spelling)

  if word.size != spelling.size { return false }
  for at, c in word {
    if c.lower_ascii() != spelling[at] { return false }
  }

  true
}

fn handed_parts(text: Str, start: Place, known: Parts, name_sizes: [Int]) -> List<Finding> {
  var found = List<Finding>(), place = start, is_inside_word = false
  for (at, c) in unicode.char_indices(text) {
    if not is_inside_word and leading_name(text[at..], known, name_sizes) is some(name) {
      found.push(Finding { place, kind: :handed_part, words: name.char_list() })
    }

    is_inside_word = is_letter_or_digit(c)
    place = place.after(1)
  }

  found
}

// Trying each size, and not each name, keeps this quick however many pairs there are.
fn leading_name(text: Str, known: Parts, name_sizes: [Int]) -> Text? {
  for size in name_sizes {
    name = text.slice(0, size) else continue
    if known.is_handed(name)
        and unicode.split_prefix_where(text[size..], is_letter_or_digit).0.is_empty() {
      return name
    }
  }

  none
}

fn is_letter_or_digit(c: Char) -> Bool { unicode.is_letter(c) or unicode.is_digit(c) }

// The words that README.md promises to list. They're written out, and not taken from `spellings`.
const promised: List<List<Char>> = """
  left right leftmost rightmost leftward rightward leftwards rightwards clockwise counterclockwise
  cw ccw lh rh lhs rhs laf raf lhf rhf anticlockwise acw lefthand righthand lefthanded righthanded
  lefty righty
  """.words()
  .map(word => word.char_list())

const knows_promised: Bool = promised.all(word => spellings.has(word))

spec fn lists_every_direction(found: [Finding], piece: Piece, known: Parts) -> Bool {
  match piece.content {
    :prose(prose) => {
      text = prose.chars.remaining()
      lists_words(found, text, piece.place.line, piece.place.column, text.size)
    }
    :mark(marked) if marked is :distance(distance) and not known.is_handed(distance.part) => {
      // The name ends just before the mark's closing brace.
      name = distance.part.chars.remaining()
      column = piece.place.column + marked.text().char_count() - 1 - distance.part.char_count()
      lists_words(found, name, piece.place.line, column, name.size)
    }
    else => true
  }
}

// Each direction word that starts before `limit` is inside a finding. The text is at this line and
// column.
spec fn lists_words(found: [Finding], text: [Char], line: Int, column: Int, limit: Int) -> Bool {
  every start in 0..min(limit, text.size) {
    every end in start + 1..=text.size {
      if is_word(text, start, end) and is_promised(text[start..end]) {
        any finding in found { covers(finding, line, column + start, column + end) }
      }
    }
  }
}

spec fn is_word(text: [Char], start: Int, end: Int) -> Bool {
  0 <= start < end <= text.size
    and (start == 0 or not unicode.is_letter(text[start - 1]))
    and (end == text.size or not unicode.is_letter(text[end]))
    and every at in start..end { unicode.is_letter(text[at]) }
}

spec fn is_promised(word: [Char]) -> Bool { promised.has(word.map(c => c.lower_ascii())) }

spec fn covers(finding: Finding, line: Int, first_column: Int, end_column: Int) -> Bool {
  finding.kind == :direction
    and finding.place.line == line
    and finding.place.column <= first_column
    and end_column <= finding.place.column + finding.words.size
}
