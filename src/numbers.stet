// Refuses a number that would be read as part of a recalculated distance. The mirror would keep the
// number and change the rest, which makes "hole 2 3/8 in" of hole 2 {71 5/8 in from ...}.
import unicode
import ./direction { Side }
import ./document { Piece, Refused, Remark }

const message = "a number runs into this distance; put the whole number inside the mark, "
  + "or part them with a word or a comma and a space"

const units_for_feet: List<Text> = ["ft", "ft.", "foot", "feet", "'", "’", "′"]
const unit_chars: List<Char> = units_for_feet.flat_map(unit => unit.char_list())

// It looks at both hands, since the parts and passages between the two differ from one to the
// other.
pub fn check(pieces: [Piece], image: [Piece], hand: Side?) {
  require image.size == pieces.size

  var reasons = List<Remark>()
  for at, piece in pieces {
    if not is_recalculated(piece) { continue }

    if follows_number(pieces, at, hand) or follows_number(image, at, hand?.opposite()) {
      reasons.push(Remark { place: piece.place, message })
    }
  }

  if not reasons.is_empty() { fail Refused { reasons } }
}

fn is_recalculated(piece: Piece) -> Bool {
  piece.content is :mark(:distance(distance))
    and distance.edge.is_fixed
    and distance.edge.heading is not :unhanded(_)
}

// Whether this hand's sheet has the distance, and it would be read as one with an unmarked digit
// or a step's number.
fn follows_number(pieces: [Piece], at: Size, hand: Side?) -> Bool {
  if not pieces[at].is_for(hand) { return false }

  var gap = List<Char>()  // what can be seen after the digit, from last to first
  for piece in reverse pieces[..at] {
    if not piece.is_for(hand) { continue }

    text: Str = match piece.content {
      :prose(words) | :mark(:fixed(words) | :part(words)) => words
      :mark(:pair(_, _) | :width(_, _) | :hand(_) | :only(_) | :end_only) => ""
      :mark(:step(_) | :see(_)) => return can_be_in_number(gap.reversed())
      :brace(_) | :mark(:direction(_) | :distance(_) | :facing(_)) => return false
    }

    (rest, end) = unicode.split_suffix_where(text, can_be_in_gap)
    gap.append(end.chars.filter(c => not unicode.is_default_ignorable(c)).reversed())
    last = rest.bytes.last() else continue
    return piece.content is :prose(_) and last.is_digit() and can_be_in_number(gap.reversed())
  }

  false
}

// As in 12 3/8, 12-3/8, 12.5 and 5 ft 3, but not in "12, 3/8".
fn can_be_in_number(gap: [Char]) -> Bool {
  gap.all(direction.is_joiner)
    or (gap is [only] and is_separator(only))
    or units_for_feet.has(
      unicode.trim_where(Text.from_chars(gap), direction.is_joiner).lower_ascii()
    )
}

fn can_be_in_gap(c: Char) -> Bool {
  direction.is_joiner(c) or is_separator(c) or unit_chars.has(c.lower_ascii())
}

fn is_separator(c: Char) -> Bool { c is '.' | ',' | '/' }
