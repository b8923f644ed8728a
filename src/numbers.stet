// Refuses a number that would be read as part of a recalculated distance. The mirror would keep the
// number and change the rest, which makes "hole 2 3/8 in" of hole 2 {71 5/8 in from ...}.
import unicode
import ./direction { Side }
import ./document { Piece, Refused, Remark }
import ./layout { LookBack }

const message = "a number runs into this distance; put the whole number inside the mark, "
  + "or part them with a word or a comma and a space"

const units_for_feet: List<Text> = ["ft", "ft.", "foot", "feet", "'", "’", "′"]
const unit_chars: List<Char> = units_for_feet.flat_map(unit => unit.char_list())

// It looks at both hands, since the parts and passages between the two differ from one to the
// other.
pub fn check(pieces: [Piece], image: [Piece], hand: Side?, unprinted_lines: Set<Int>) {
  require image.size == pieces.size

  var reasons = List<Remark>()
  for at, piece in pieces {
    if not is_recalculated(piece) { continue }

    if follows_number(pieces, at, hand, unprinted_lines)
        or follows_number(image, at, hand?.opposite(), unprinted_lines) {
      reasons.push(Remark { place: piece.place, message })
    }
  }

  if not reasons.is_empty() { fail Refused { reasons } }
}

fn is_recalculated(piece: Piece) -> Bool {
  piece.content is :mark(:distance(distance))
    and distance.edge.is_fixed
    and distance.edge.heading is not :unhanded(_)
}

// Whether this hand's sheet has the distance, and it would be read as one with the number before
// it.
fn follows_number(pieces: [Piece], at: Size, hand: Side?, unprinted_lines: Set<Int>) -> Bool {
  pieces[at].is_for(hand)
    and gap_after_number(LookBack { earlier: pieces[..at], hand, unprinted_lines }) is some(gap)
    and makes_one_number(gap)
}

// What a worker sees after the unmarked digit or the step's number that's last on a sheet so far.
// It's none if anything that always parts two numbers comes after that.
fn gap_after_number(earlier: LookBack) -> Text? {
  var gap = Deque<Str>()
  for piece in earlier {
    text: Str = match piece.content {
      :prose(words) | :mark(:fixed(words) | :part(words)) => words
      // A declaration doesn't part the two, even on a printed line, since a worker can't see it.
      // That's meant, though it does part a turn from its prefix.
      :mark(:pair(_, _) | :width(_, _) | :hand(_) | :only(_) | :end_only) => continue
      :mark(:step(_) | :see(_)) => return visible(gap)
      :brace(_) | :mark(:direction(_) | :distance(_) | :facing(_)) => return none
    }

    (rest, end) = unicode.split_suffix_where(text, c => not always_parts_numbers(c))
    gap.push_front(end)
    last = rest.bytes.last() else continue
    return if piece.content is :prose(_) and last.is_digit() { visible(gap) } else { none }
  }

  none
}

fn visible(texts: Deque<Str>) -> Text {
  var seen = ""
  for text in texts {
    for c in text.chars {
      if not unicode.is_default_ignorable(c) { seen.push_char(c) }
    }
  }

  seen
}

// Whether two numbers with just this between them are read as one, as in 12 3/8, 12-3/8, 12.5 and
// 5 ft 3, but not in "12, 3/8".
fn makes_one_number(gap: Str) -> Bool {
  trimmed = unicode.trim_where(gap, direction.is_joiner)
  trimmed.is_empty()
    or (gap.size == 1 and gap.chars.all(is_separator))
    or units_for_feet.has(trimmed.lower_ascii())
}

// No gap that makes one number has such a character, so there's no need to look back past it.
fn always_parts_numbers(c: Char) -> Bool {
  not (direction.is_joiner(c) or is_separator(c) or unit_chars.has(c.lower_ascii()))
}

fn is_separator(c: Char) -> Bool { c is '.' | ',' | '/' }
