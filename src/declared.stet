// Gathers the hand, pairs and widths that the writer declared.
import ./direction { Side }
import ./document { Piece, Refused, Remark }
import ./length { Length }
import ./parts { Parts }

// The hand that the text is written for. Fails with every declaration that contradicts the first.
pub fn hand(pieces: [Piece]) -> Side? {
  claim if succeeds { is_the_hand(result, pieces) }
  claim fails == (declares_hand(pieces, :left) and declares_hand(pieces, :right))

  var first: Side? = none, reasons = List<Remark>()
  for piece in pieces {
    :mark(:hand(side)) = piece.content else continue
    if first is none { first = side }
    if first != side {
      message = "this file is already written for the {side.opposite().name} hand; "
        + "declare the same hand throughout"
      reasons.push(Remark { place: piece.place, message })
    }
  }

  if not reasons.is_empty() { fail Refused { reasons } }
  first
}

pub spec fn is_the_hand(found: Side?, pieces: [Piece]) -> Bool {
  (found == :left) == declares_hand(pieces, :left)
    and (found == :right) == declares_hand(pieces, :right)
}

spec fn declares_hand(pieces: [Piece], side: Side) -> Bool {
  any piece in pieces { piece.content == :mark(:hand(side)) }
}

// Fails with every declaration that contradicts an earlier one.
pub fn parts(pieces: [Piece]) -> Parts {
  claim if succeeds { describes(result, pieces) }
  claim succeeds == are_consistent(pieces)

  var known = Parts(), reasons = List<Remark>()
  for at, piece in pieces {
    invariant if reasons.is_empty() { describes(known, pieces[..at]) }
    invariant reasons.is_empty() == are_consistent(pieces[..at])

    declare(edit known, piece) catch e {
      reasons.push(Remark { place: piece.place, message: e.message() })
    }

    proof if reasons.is_empty() { described_pieces_are_consistent(known, pieces[..at + 1]) }
  }

  if not reasons.is_empty() { fail Refused { reasons } }
  known
}

fn declare(edit known: Parts, piece: Piece) {
  match piece.content {
    :mark(:pair(one, other)) => known.add_pair(one, other)
    :mark(:width(name, width)) => known.add_width(name, width)
    else => {}
  }
}

// `known` holds every pair and width among the pieces, and nothing else.
pub spec fn describes(known: Parts, pieces: [Piece]) -> Bool {
  has_the_pairs = every one: Text {
    every other: Text { known.has_pair(one, other) == is_pair(pieces, one, other) }
  }

  has_the_widths = every name: Text {
    every width: Length {
      known.has_width(name, width) == is_width(pieces, name, width)
    }
  }

  has_the_pairs and has_the_widths
}

pub spec fn is_pair(pieces: [Piece], one: Text, other: Text) -> Bool {
  any piece in pieces {
    piece.content is :mark(:pair(a, b)) and ((a == one and b == other) or (a == other and b == one))
  }
}

pub spec fn is_width(pieces: [Piece], name: Text, width: Length) -> Bool {
  any piece in pieces {
    piece.content is :mark(:width(part, stated)) and part == name and stated == width
  }
}

spec fn are_consistent(pieces: [Piece]) -> Bool {
  every first in pieces {
    every second in pieces { not contradict(first, second, pieces) }
  }
}

spec fn contradict(first: Piece, second: Piece, pieces: [Piece]) -> Bool {
  match (first.content, second.content) {
    (:mark(:pair(a, b)), :mark(:pair(c, d))) =>
      a == b or (a == c) != (b == d) or (a == d) != (b == c)
    (:mark(:width(a, one)), :mark(:width(b, other))) =>
      one != other and (a == b or is_pair(pieces, a, b))
    else => false
  }
}

// The mirror's claims look a part up as its code does. This says what those lookups find.
pub proof fn lookups_find_what_was_declared(known: Parts, pieces: [Piece], name: Text) {
  require describes(known, pieces)
  claim every other: Text {
    is_pair(pieces, name, other) == (known.is_handed(name) and known.opposite(name) == other)
  }

  claim if known.is_handed(name) {
    is_pair(pieces, name, known.opposite(name))
  } else {
    known.opposite(name) == name
  }

  claim every width: Length {
    (known.width(name) == width)
      == (is_width(pieces, name, width) or is_width(pieces, known.opposite(name), width))
  }
}

proof fn described_pieces_are_consistent(known: Parts, pieces: [Piece]) {
  require describes(known, pieces)
  claim are_consistent(pieces)

  prove every piece in pieces {
    if piece.content is :mark(:pair(a, b)) { known.has_pair(a, b) and known.has_pair(b, a) }
  }

  prove every piece in pieces {
    if piece.content is :mark(:width(name, width)) { known.has_width(name, width) }
  }
}
