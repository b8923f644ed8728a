// Refuses a turn that's only partly marked. The mirror would flip the mark and keep the rest, which
// makes "counter-counterclockwise" of counter-{clockwise}.
import unicode
import ./direction
import ./document { Piece, Refused, Remark }

pub fn check(pieces: [Piece]) {
  var reasons = List<Remark>()
  for at, piece in pieces {
    if is_flipping_turn(piece) and unmarked_start(pieces[..at]) is some(start) {
      message = "this turn is only partly marked; mark all of it, as in \{counterclockwise}, "
        + "or if \"{start}\" is another word, write \{fixed {start}} and a space"
      reasons.push(Remark { place: piece.place, message })
    }
  }

  if not reasons.is_empty() { fail Refused { reasons } }
}

fn is_flipping_turn(piece: Piece) -> Bool {
  piece.content is :mark(:direction(marked))
    and not marked.is_fixed
    and marked.heading is :worker(word)
    and word.opposites is :turn | :short_turn
}

// The letters at the end of these pieces, if a turn that came next would be read as one word with
// them. It looks back over line breaks, since text is often wrapped at a hyphen.
fn unmarked_start(earlier: [Piece]) -> Text? {
  var next: Char? = none  // the first of the spaces and hyphens that have been passed
  for piece in reverse earlier {
    text = match piece.content {
      :prose(words) | :mark(:fixed(words)) => words
      else => return none
    }

    (rest, gap) = unicode.split_suffix_where(text, direction.is_joiner)
    if not gap.is_empty() { next = gap.chars.first() }
    if rest.is_empty() { continue }

    // Marking a word as fixed says that it stands alone, but only if a space follows it.
    if piece.content is :mark(_) and next is some(after) and after.is_space() { return none }

    word = unicode.split_suffix_where(rest, c => c is 'a'..='z' | 'A'..='Z').1
    is_touching = next is none and not word.is_empty()
    return if is_touching or direction.reversing_prefixes.has(word.lower_ascii()) {
      word
    } else {
      none
    }
  }

  none
}
