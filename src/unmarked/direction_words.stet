// Finds the direction words in a text, however they're spelled or wrapped.
import unicode
import ../direction { Opposites }
import ./findings { Finding }
import ./promises {
  is_abbreviation, is_promised, lists_abbreviations, lists_words, promised, promised_abbreviations,
  stands_alone,
}

// These can't be marked as they are, but they're directions all the same.
const other_spellings: List<Text> = [
  "anticlockwise", "acw", "lefthand", "righthand", "lefthanded", "righthanded", "lefty", "righty",
  "leftside", "rightside",
]

// So are these. A last full stop may be the sentence's, so it's left out.
const abbreviations: List<List<Char>> =
  ["l/h", "r/h", "l.h", "r.h", "c.w", "c.c.w"].map(word => word.char_list())

pub const markable: List<Text> = Opposites.all.flat_map(row => ["{row.left}", "{row.right}"])
const spellings: List<List<Char>> = (markable + other_spellings).map(word => word.char_list())

// These are listed whole even with spaces or hyphens in them, so that a writer marks all of one.
const long_turns: List<List<Char>> =
  (direction.reversing_prefixes + [""]).map(prefix => "{prefix}clockwise".char_list())

pub fn find(text: [Char]) -> List<Finding> {
  claim lists_words(result, text, text.size) and lists_abbreviations(result, text, text.size)

  whole_words(text) + abbreviated_directions(text)
}

// A word is a run of letters, so there's a "left" in "left-arm" and none in "cleft".
fn whole_words(text: [Char]) -> List<Finding> {
  claim lists_words(result, text, text.size)

  var found = List<Finding>(), start = 0
  while start < text.size {
    // The search never starts in the middle of a word.
    invariant start == 0 or start > text.size or not unicode.is_letter(text[start - 1])

    // Every direction word that it has passed is listed.
    invariant lists_words(found, text, start)

    turn_end = long_turn_end(text, start)
    end = turn_end else word_end(text, start)
    if turn_end is not none or is_direction(text[start..end]) {
      found.push(Finding { start, end, kind: :direction, words: text[start..end] })
    }

    start = end + 1
  }

  found
}

fn word_end(text: [Char], start: Size) -> Size {
  require start <= text.size
  claim start <= result <= text.size
  claim every at in start..result { unicode.is_letter(text[at]) }
  claim result == text.size or not unicode.is_letter(text[result])

  var end = start
  while end < text.size and unicode.is_letter(text[end]) { end += 1 }
  end
}

fn long_turn_end(text: [Char], start: Size) -> Size? {
  require start <= text.size
  claim if result is some(end) {
    start <= end <= text.size and (end == text.size or not unicode.is_letter(text[end]))
  }

  for turn in long_turns {
    end = spread_end(text, start, turn) else continue
    if end == text.size or not unicode.is_letter(text[end]) { return end }
  }

  none
}

// Where the letters end, if they're at `start` with nothing but spaces and hyphens between them.
fn spread_end(text: [Char], start: Size, letters: [Char]) -> Size? {
  require start <= text.size
  claim if result is some(end) { start <= end <= text.size }

  var at = start
  for letter in letters {
    while start < at < text.size and direction.is_joiner(text[at]) { at += 1 }
    if at == text.size or text[at].lower_ascii() != letter { return none }
    at += 1
  }

  at
}

fn is_direction(word: [Char]) -> Bool {
  claim if is_promised(word) { result }

  prove knows_promised
  not word.is_empty() and spellings.any(spelling => is_spelled(word, spelling))
}

fn is_spelled(word: [Char], spelling: [Char]) -> Bool {
  claim result == (word.map(c => c.lower_ascii()) == spelling)

  if word.size != spelling.size { return false }
  for at, c in word {
    if c.lower_ascii() != spelling[at] { return false }
  }

  true
}

fn abbreviated_directions(text: [Char]) -> List<Finding> {
  claim lists_abbreviations(result, text, text.size)

  var found = List<Finding>()
  for start in 0..text.size {
    // Every abbreviation that the search has passed is listed.
    invariant lists_abbreviations(found, text, start)

    invariant every finding in found { finding.kind == :direction and finding.start < start }

    end = abbreviation_end(text, start) else continue

    // The "C.W" in "C.C.W" isn't listed again.
    if found.last() is some(last) and end <= last.end { continue }
    found.push(Finding { start, end, kind: :direction, words: text[start..end] })
  }

  found
}

fn abbreviation_end(text: [Char], start: Size) -> Size? {
  require start < text.size
  claim if result is some(end) { start <= end <= text.size }
  claim every end in start + 1..=text.size {
    if is_abbreviation(text, start, end) { result is some(longest) and end <= longest }
  }

  if text.get(start + 1) is not some('.' | '/') { return none }
  if start > 0 and unicode.is_letter(text[start - 1]) { return none }

  prove knows_abbreviations
  abbreviations.filter_map(spelling => wrapped_end(text, start, spelling)).max()
}

// Where the spelling ends, if it's at `start` and no letter follows it. A line may have been
// wrapped after a slash or a full stop.
fn wrapped_end(text: [Char], start: Size, spelling: [Char]) -> Size? {
  require start <= text.size
  claim if result is some(end) { start <= end <= text.size }
  claim if stands_alone(text, start, start + spelling.size)
      and text[start..start + spelling.size].map(c => c.lower_ascii()) == spelling
      and spelling.all(c => c > ' ') {
    result == start + spelling.size
  }

  var at = start
  for c in spelling {
    if at > start and text[at - 1] is '.' | '/' { at += line_break_size(text[at..]) }
    if at == text.size or text[at].lower_ascii() != c { return none }
    at += 1
  }

  if at < text.size and unicode.is_letter(text[at]) { none } else { at }
}

// It takes in the spaces on both sides of the break, and is 0 unless the text begins with just one.
fn line_break_size(text: [Char]) -> Size {
  claim result <= text.size

  size = text.find_where(c => c is not ' ' | '\t' | '\r' | '\n') else text.size
  if text[..size].count(c => c == '\n') == 1 { size } else { 0 }
}

// The search's tables have all that's promised.
const knows_promised: Bool = promised.all(word => not word.is_empty() and spellings.has(word))

const knows_abbreviations: Bool = promised_abbreviations.all(
  word => abbreviations.has(word)
    and word.size > 1
    and word[1] is '.' | '/'
    and word.all(c => c > ' ')
)
