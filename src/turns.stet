// Refuses a turn that's only partly marked. The mirror would flip the mark and keep the rest, which
// makes "counter-counterclockwise" of counter-{clockwise}.
import unicode
import ./direction { Side }
import ./document { Piece, Refused, Remark }
import ./layout { LookBack }

pub fn check(pieces: [Piece], unprinted_lines: Set<Int>) {
  var reasons = List<Remark>()
  for at, piece in pieces {
    if not is_flipping_turn(piece) { continue }

    for hand in Side.all {
      if not piece.is_for(hand) { continue }

      start =
        unmarked_start(LookBack { earlier: pieces[..at], hand, unprinted_lines }) else continue
      message = "this turn is only partly marked; mark all of it, as in \{counterclockwise}, "
        + "or if \"{start}\" is another word, write \{fixed {start}} and a space"
      reasons.push(Remark { place: piece.place, message })
      break
    }
  }

  if not reasons.is_empty() { fail Refused { reasons } }
}

fn is_flipping_turn(piece: Piece) -> Bool {
  piece.content is :mark(:direction(marked))
    and not marked.is_fixed
    and marked.heading is :worker(word)
    and word.opposites is :turn | :short_turn
}

// The letters that end a sheet so far, if a turn that came next would be read as one word
// with them. It looks back over line breaks, since text is often wrapped at a hyphen or a syllable.
fn unmarked_start(earlier: LookBack) -> Text? {
  var word = ""
  var next: Char? = none  // the first of the spaces and hyphens that have just been passed
  for piece in earlier {
    var text: Str = match piece.content {
      :prose(words) | :mark(:fixed(words)) => words
      // A declaration on a printed line parts a turn, as the other marks do. That's meant, though
      // it doesn't part a number from a distance.
      else => return none
    }

    loop {
      (rest, gap) = unicode.split_suffix_where(text, direction.is_joiner)
      if not gap.is_empty() { next = gap.chars.first() }
      if rest.is_empty() { break }

      // Marking a word as fixed says that it stands alone, but only if a space follows it.
      if piece.content is :mark(_) and next is some(after) and after.is_space() { return none }

      (before, letters) = unicode.split_suffix_where(rest, c => c is 'a'..='z' | 'A'..='Z')
      if letters.is_empty() { return none }

      word = letters + word
      lower = word.lower_ascii()
      if next is none or direction.reversing_prefixes.has(lower) { return word }
      if not direction.reversing_prefixes.any(prefix => prefix.ends_with(lower)) { return none }
      text = before
    }
  }

  none
}
