// Finds what mirroring will leave alone though it may depend on the hand.
import unicode
import ./direction { Side }
import ./document { Piece, Remark }
import ./instructions { Instructions }
import ./layout
import ./parts { Parts }
import ./unmarked/direction_words
import ./unmarked/findings { Finding, Kind }
import ./unmarked/promises { lists_abbreviations, lists_shared, lists_words }

// A direction that a part's name may be spelled with, as in {LH}-100. `size` counts the whole mark.
type DirectionMark { size: Size, word: Text, mirrored: Text }

// Each is under its `start`.
type DirectionMarks = Map<Int, DirectionMark>

// It stands in for each character that isn't searched. No word or name can have it.
const blank = '{'

// What to tell the writer about each finding.
pub fn remarks(original: Instructions) -> List<Remark> {
  claim result.size == find(original).size

  found = find(original)
  places = document.places_of(original.source, found.map(finding => finding.start))
  List.filled_by(found.size, at => Remark { place: places[at], message: found[at].message() })
}

// The findings are in the order of the text. Each sheet is searched as a whole, since what's listed
// may be wrapped over lines, and the lines that meet differ from one sheet to the other.
pub fn find(original: Instructions) -> List<Finding> {
  claim lists_every_direction(result, original, :left)
  claim lists_every_direction(result, original, :right)

  shared = searched_sheet(original, none)
  marks = direction_marks(original)
  var found = if original.pieces.all(piece => piece.only is none) {
    search(shared, marks, original.known)
  } else {
    left = search_shared(searched_sheet(original, :left), shared, marks, original.known)
    right = search_shared(searched_sheet(original, :right), shared, marks, original.known)
    longest_at_each_start(left + right)
  }

  found.sort_by(finding => (finding.start, Int(finding.kind)))
  found
}

// What's found in a sheet's text, unless it's all inside passages.
fn search_shared(
  text: [Char],
  shared: [Char],
  marks: DirectionMarks,
  known: Parts,
) -> List<Finding> {
  claim lists_shared(result, text, shared)

  search(text, marks, known)
    .filter(finding => shared[finding.start..finding.end].any(c => not c.is_space()))
}

fn search(text: [Char], marks: DirectionMarks, known: Parts) -> List<Finding> {
  claim lists_words(result, text, text.size) and lists_abbreviations(result, text, text.size)

  direction_words.find(text) + handed_parts(text, marks, known)
}

fn longest_at_each_start(found: [Finding]) -> List<Finding> {
  claim every finding in found {
    any kept in result { takes_in(kept, finding) }
  }

  var longest = Map<(Int, Kind), Finding>()
  for at, finding in found {
    invariant every key, kept in longest { key == (kept.start, kept.kind) }
    invariant every earlier in found[..at] {
      longest.get((earlier.start, earlier.kind)) is some(kept) and takes_in(kept, earlier)
    }

    edit kept = longest.get_or_insert((finding.start, finding.kind), finding)
    if kept.end < finding.end { kept = finding }
  }

  longest.values()
}

// What's searched of a hand's sheet, or with no hand, of what both share. What isn't printed turns
// to spaces, so that the lines around it meet and every character keeps its position.
fn searched_sheet(original: Instructions, hand: Side?) -> List<Char> {
  original.pieces.flat_map(piece => searched_or_spaces(piece, original, hand))
}

fn searched_or_spaces(piece: Piece, original: Instructions, hand: Side?) -> List<Char> {
  claim result.size == searched_text(piece, original.known).size

  // No shared words are passed over.
  claim if original.pieces.has(piece)
      and piece.only is none
      and (piece.content is :mark(:distance(_))
        or (piece.content is :prose(prose) and not prose.is_blank())) {
    result == searched_text(piece, original.known)
  }

  text = searched_text(piece, original.known)
  is_printed = layout.is_on_sheet(piece, hand, original.unprinted_lines)
  if is_printed { text } else { List.filled(text.size, ' ') }
}

// The piece as it's written, with what's marked blanked out.
fn searched_text(piece: Piece, known: Parts) -> List<Char> {
  claim if piece.content is :prose(prose) {
    result == prose.chars.remaining()
  } else {
    result.first() == blank and result.last() == blank
  }

  claim if piece.content is :mark(:distance(distance)) and not known.is_handed(distance.part) {
    result.ends_with([blank] + distance.part.chars.remaining() + [blank])
  }

  marked = match piece.content {
    :prose(prose) => return prose.char_list()
    :brace(_) => return [blank, blank]
    :mark(found) => found
  }

  // A "left rail" that was never paired keeps its name, even inside a mark.
  name: List<Char> = match marked {
    :distance(distance) if not known.is_handed(distance.part) => distance.part.char_list()
    else => []
  }

  [blank] + List.filled(marked.text().char_count() - name.size - 2, blank) + name + [blank]
}

// A fixed direction is left out, and so is one in a passage, since those are as the writer wants
// them.
fn direction_marks(original: Instructions) -> DirectionMarks {
  // Most files have no name that a direction could spell, and needn't pay for this.
  names = original.known.handed_names().map(name => as_compared(name.char_list()))
  if not names.any(name => direction_words.markable.any(word => name.contains(word))) {
    return DirectionMarks()
  }

  var marks = DirectionMarks(), start = 0
  for at, piece in original.pieces {
    size = searched_text(piece, original.known).size
    if piece.content is :mark(:direction(marked))
        and not marked.is_fixed
        and piece.only is none
        and original.image[at].content is :mark(:direction(image)) {
      marks[start] = DirectionMark {
        size,
        word: marked.heading.word(),
        mirrored: image.heading.word(),
      }
    }

    start += size
  }

  marks
}

fn handed_parts(text: [Char], marks: DirectionMarks, known: Parts) -> List<Finding> {
  names = Names(known.handed_names())
  var found = List<Finding>()
  for start in 0..text.size {
    if start > 0 and is_inside_word(text[start], text[start - 1]) { continue }

    end = names.longest_end(text, start, marks) else continue
    (words, mirrored) = on_each_sheet(text, start, end, marks)
    if mirrored != words and names.are_partners(words, mirrored, known) { continue }

    found.push(Finding { start, end, kind: :handed_part, words })
  }

  found
}

// How a name reads without its braces, and how it reads once its marks have flipped.
fn on_each_sheet(
  text: [Char],
  start: Size,
  end: Size,
  marks: DirectionMarks,
) -> (List<Char>, List<Char>) {
  var words = List<Char>(), mirrored = List<Char>()
  for at in start..end {
    if text[at] != blank {
      words.push(text[at])
      mirrored.push(text[at])
    } else if marks.get(at) is some(marked) {
      words.append(marked.word.char_list())
      mirrored.append(marked.mirrored.char_list())
    }
  }

  (words, mirrored)
}

// Names without their spaces and hyphens, so that they're found however the text is wrapped. Each
// leads to the declared names that it stands for. Having every beginning of one, in lower case,
// keeps the search quick however many there are.
type Names { whole: Map<Text, List<Text>>, beginnings: Set<Text> }

fn Names.new(names: [Text]) -> Names {
  var whole = Map<Text, List<Text>>(), beginnings = Set<Text>()
  for name in names {
    compared = as_compared(name.char_list())
    var beginning = ""
    for c in compared.chars {
      beginning.push_char(c.lower_ascii())
      beginnings.add(beginning)
    }

    whole.get_or_insert(compared, []).push(name)
  }

  Names { whole, beginnings }
}

// Where the longest name at `start` ends. It may take in whole direction marks, if one of them
// flips.
fn Names.longest_end(self, text: [Char], start: Size, marks: DirectionMarks) -> Size? {
  var beginning = "", end = start, longest: Size? = none
  while end < text.size {
    c = text[end]
    if c == blank {
      marked = marks.get(end) else break
      beginning.add(as_compared(marked.word.char_list()))
      end += marked.size
    } else {
      end += 1
      if is_skipped(c, beginning) { continue }
      beginning.push_char(c.lower_ascii())
    }

    if not @beginnings.has(beginning) { break }
    if text.get(end) is some(next) and is_inside_word(c, next) { continue }

    (words, mirrored) = on_each_sheet(text, start, end, marks)
    if text[start..end].has(blank) and mirrored == words { continue }
    if @whole.has(as_compared(words)) { longest = end }
  }

  longest
}

// Whichever part a worker takes `one` for, `other` can be read as its partner.
fn Names.are_partners(self, one: [Char], other: [Char], known: Parts) -> Bool {
  partners = @meanings(other, known)
  @meanings(one, known).all(name => partners.has(known.opposite(name)))
}

// The part with just this name, or else those that differ from it only in capitals, spaces and
// hyphens.
fn Names.meanings(self, words: [Char], known: Parts) -> List<Text> {
  exact = Text.from_chars(words)
  if known.is_handed(exact) { [exact] } else { @whole.get(as_compared(words)) else [] }
}

// A name with one letter keeps its capitals, or a part named "A" would be found in every "a".
fn as_compared(name: [Char]) -> Text {
  var joined = ""
  for c in name {
    if not is_skipped(c, joined) { joined.push_char(c) }
  }

  if joined.char_list().count(unicode.is_letter) < 2 { joined } else { joined.lower_ascii() }
}

// A hyphen at the start counts, or a part named "-1" would be found in every "1".
fn is_skipped(c: Char, earlier: Str) -> Bool {
  direction.is_joiner(c) and not earlier.chars.all(direction.is_joiner)
}

// Whether the character beside one end of a name hides it. A blank at that end is a direction mark,
// which begins and ends with a letter.
fn is_inside_word(own: Char, beside: Char) -> Bool {
  is_letter_or_digit(beside) and (own == blank or is_letter_or_digit(own))
}

fn is_letter_or_digit(c: Char) -> Bool { unicode.is_letter(c) or unicode.is_digit(c) }

// Each direction word or abbreviation on this hand's sheet is inside a finding, unless it's in a
// passage.
spec fn lists_every_direction(found: [Finding], original: Instructions, hand: Side) -> Bool {
  lists_shared(found, searched_sheet(original, hand), searched_sheet(original, none))
}

spec fn takes_in(longer: Finding, finding: Finding) -> Bool {
  longer.start == finding.start and longer.kind == finding.kind and longer.end >= finding.end
}
