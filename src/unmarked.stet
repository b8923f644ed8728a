// Finds what mirroring will leave alone though it may depend on the hand.
import unicode
import ./direction
import ./document { Place, Remark }
import ./instructions { Instructions }
import ./parts { Parts }

// These can't be marked as they are, but they're directions all the same.
const other_spellings: List<Text> = [
  "anticlockwise", "acw", "lefthand", "righthand", "lefthanded", "righthanded", "lefty", "righty",
]

// The remarks are in the order of the text.
pub fn find(original: Instructions) -> List<Remark> {
  name_sizes = original.known.handed_name_sizes()
  var found = List<Remark>()
  for piece in original.pieces {
    match piece.content {
      :prose(prose) => {
        found.append(direction_words(prose, piece.place))
        found.append(handed_parts(prose, piece.place, original.known, name_sizes))
      }
      // A "left rail" that was never paired keeps its name, even inside a mark.
      :mark(marked)
          if marked is :distance(distance) and not original.known.is_handed(distance.part) => {
        before_name = marked.text().char_count() - "{distance.part}}".char_count()
        found.append(direction_words(distance.part, piece.place.after(before_name)))
      }
      :mark(_) | :brace(_) => {}
    }
  }

  found.sort_by(remark => (remark.place.line, remark.place.column))
  found
}

// A word is a run of letters, so there's a "left" in "left-arm" and none in "cleft".
fn direction_words(text: Str, start: Place) -> List<Remark> {
  var found = List<Remark>(), rest = text, place = start
  while not rest.is_empty() {
    (word, after_word) = unicode.split_prefix_where(rest, unicode.is_letter)
    (gap, after_gap) = unicode.split_prefix_where(after_word, c => not unicode.is_letter(c))
    if is_direction(word) {
      found.push(Remark { place, message: "unmarked direction \"{word}\"" })
    }

    place = place.after(word.char_count() + gap.char_count())
    rest = after_gap
  }

  found
}

fn is_direction(word: Str) -> Bool {
  direction.parse_word(word) is not none
    or other_spellings.any(other => other.equals_no_case_ascii(word))
}

fn handed_parts(text: Str, start: Place, known: Parts, name_sizes: [Int]) -> List<Remark> {
  var found = List<Remark>(), place = start, is_inside_word = false
  for (at, c) in unicode.char_indices(text) {
    if not is_inside_word and leading_name(text[at..], known, name_sizes) is some(name) {
      found.push(Remark { place, message: "unmarked handed part \"{name}\"" })
    }

    is_inside_word = is_letter_or_digit(c)
    place = place.after(1)
  }

  found
}

// Trying each size, and not each name, keeps this quick however many pairs there are.
fn leading_name(text: Str, known: Parts, name_sizes: [Int]) -> Text? {
  for size in name_sizes {
    name = text.slice(0, size) else continue
    if known.is_handed(name)
        and unicode.split_prefix_where(text[size..], is_letter_or_digit).0.is_empty() {
      return name
    }
  }

  none
}

fn is_letter_or_digit(c: Char) -> Bool { unicode.is_letter(c) or unicode.is_digit(c) }
