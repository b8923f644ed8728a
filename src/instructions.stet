// A whole set of instructions, which has been checked and can be mirrored.
import ./declared
import ./direction { Direction, Side }
import ./document { Piece, Refused, Remark }
import ./layout
import ./mark { Distance }
import ./mirror
import ./numbers
import ./parts { Parts }
import ./passages
import ./steps
import ./turns

pub type Instructions {
  pub readonly source: Text,
  pub readonly pieces: List<Piece>,
  pub readonly unprinted_lines: Set<Int>,
  pub readonly hand: Side?,
  pub readonly known: Parts,
  pub readonly step_numbers: Map<Text, Int>,
  pub readonly image: List<Piece>,
}
  claim document.source_of(@pieces) == @source.bytes
  claim document.know_their_passages(@pieces)
  claim passages.nest_nothing(@pieces) and passages.end_as_they_began(@pieces)
  claim layout.hide_no_words(@unprinted_lines, @pieces)
  claim declared.is_the_hand(@hand, @pieces)
  claim declared.describes(@known, @pieces)
  claim says_facing_first(@pieces)
  claim steps.are_numbered(@step_numbers, @pieces, @hand)
  claim @image.size == @pieces.size
  claim every i in 0..@pieces.size { is_image(@pieces[i], @image[i], @known) }

spec fn is_image(original: Piece, image: Piece, known: Parts) -> Bool {
  :mark(before) = original.content else return image == original
  if original.only is not none { return mirror.has_image(before, known) and image == original }

  mirror.has_image(before, known)
    and image.only is none
    and image.content is :mark(after)
    and mirror.is_image(before, after, known)
}

spec fn says_facing_first(pieces: [Piece]) -> Bool {
  every at, piece in pieces {
    if piece.content is :mark(
      :direction(Direction { heading: :sofa(_), .. })
        | :distance(Distance { edge: Direction { heading: :sofa(_), .. }, .. })
    ) {
      any earlier in pieces[..at] { earlier.content is :mark(:facing(_)) }
    }
  }
}

// It stops at the first stage that finds mistakes, since the next would report their consequences.
pub fn read(text: Str) -> Instructions {
  claim if succeeds { result.source == text }

  pieces = document.read(text)
  passages.check(pieces)
  unprinted_lines = layout.unprinted_lines(pieces)
  turns.check(pieces, unprinted_lines)
  check_facing(pieces)
  hand = declared.hand(pieces)
  known = declared.parts(pieces)
  image = mirror_pieces(pieces, known)
  step_numbers = steps.numbers(pieces, hand)
  numbers.check(pieces, image, hand, unprinted_lines)
  Instructions { source: text, pieces, unprinted_lines, hand, known, step_numbers, image }
}

pub fn Instructions.mirrored_text(self) -> Text {
  claim result.bytes == document.source_of(@image)

  // These hold only because `mirrored` checks them.
  claim have_same_contents(read(result).pieces, @image)
  claim document.source_of(read(result).image) == @source.bytes

  @mirrored().source
}

// The other hand's instructions, as they're read from the mirrored text.
pub fn Instructions.mirrored(self) -> Instructions {
  claim result.source.bytes == document.source_of(@image)

  // These hold only because they're checked below.
  claim result.hand == @hand?.opposite()
  claim have_same_contents(result.pieces, @image)
  claim document.source_of(result.image) == @source.bytes

  text = document.write(@image)

  // Nothing proves that a mirrored mark reads back as it was written, so this checks the text too.
  reread = read(text) catch _ { panic("the mirrored instructions can't be read") }
  if not have_same_contents(reread.pieces, @image) {
    panic("the mirrored instructions don't read back as they were written")
  }

  if document.write(reread.image) != @source {
    panic("mirroring twice doesn't restore the instructions")
  }

  proof hand_flips(self, reread)
  reread
}

proof fn hand_flips(original: Instructions, reread: Instructions) {
  require have_same_contents(reread.pieces, original.image)
  claim reread.hand == original.hand?.opposite()

  prove every at in 0..original.pieces.size {
    (original.pieces[at].content == :mark(:hand(:left)))
        == (reread.pieces[at].content == :mark(:hand(:right)))
      and (original.pieces[at].content == :mark(:hand(:right)))
        == (reread.pieces[at].content == :mark(:hand(:left)))
  }
}

// Places are left out, since a mark moves when the one before it changes its length.
fn have_same_contents(pieces: [Piece], others: [Piece]) -> Bool {
  pieces.size == others.size
    and every at in 0..pieces.size { pieces[at].content == others[at].content }
}

// Nobody could tell which hand a side of the sofa is on without knowing what the worker faces.
fn check_facing(pieces: [Piece]) {
  claim succeeds == says_facing_first(pieces)

  for piece in pieces {
    :mark(marked) = piece.content else continue
    if marked is :facing(_) { return }
    if marked.names_sofa_side() {
      message = `say what the worker faces before naming a side of the sofa, as in {facing front}`
      fail Refused { reasons: [Remark { place: piece.place, message }] }
    }
  }
}

fn mirror_pieces(pieces: [Piece], known: Parts) -> List<Piece> {
  claim succeeds == every piece in pieces { has_image(piece, known) }
  claim if succeeds {
    result.size == pieces.size
      and every i in 0..pieces.size { is_image(pieces[i], result[i], known) }
  }

  var image = List<Piece>(), reasons = List<Remark>()
  for piece in pieces {
    image.push(mirror_piece(piece, known)) catch e {
      reasons.push(Remark { place: piece.place, message: e.message() })
    }
  }

  if not reasons.is_empty() { fail Refused { reasons } }
  image
}

spec fn has_image(piece: Piece, known: Parts) -> Bool {
  if piece.content is :mark(original) { mirror.has_image(original, known) } else { true }
}

fn mirror_piece(piece: Piece, known: Parts) -> Piece {
  claim succeeds == has_image(piece, known)
  claim if succeeds { is_image(piece, result, known) }

  :mark(original) = piece.content else return piece
  image = mirror.of_mark(original, known)

  // A passage's marks are checked like any others, but they're already as its worker reads them.
  if piece.only is not none { return piece }
  Piece { place: piece.place, content: :mark(image), only: none }
}
