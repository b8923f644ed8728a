// What's next to what on a sheet. Its lines meet once the unprinted ones are gone: the other hand's
// passages, the lines that open and close a passage, and those that only declare things.
import ./direction { Direction, Side }
import ./document { Piece }

// Whether this hand's sheet drops the line. One that only declares things, or opens or closes a
// passage, leaves no blank line behind.
pub fn is_unprinted(line: [Piece], hand: Side?) -> Bool {
  line.any(is_silent) and line.all(piece => not piece.is_for(hand) or is_printed_blank(piece))
}

// The numbers of the lines that both sheets drop.
pub fn unprinted_lines(pieces: [Piece]) -> Set<Int> {
  claim if document.lines_ascend(pieces) { hide_no_words(result, pieces) }

  proof if document.lines_ascend(pieces) { lines_are_whole(pieces) }

  var numbers = Set<Int>()
  for line in pieces.chunks_by(piece => piece.place.line) {
    invariant if document.lines_ascend(pieces) { hide_no_words(numbers, pieces) }

    if is_unprinted(line, :left) and is_unprinted(line, :right) { numbers.add(line[0].place.line) }
  }

  numbers
}

// With no hand, it's whether both sheets have the piece.
pub fn is_on_sheet(piece: Piece, hand: Side?, unprinted_lines: Set<Int>) -> Bool {
  piece.is_for(hand) and not unprinted_lines.has(piece.place.line)
}

// Goes back over those of the `earlier` pieces that are on this hand's sheet, from the last one.
// That takes in a declaration on a printed line, and it's for each rule to say whether one parts
// its neighbors.
pub data LookBack { earlier: [Piece], hand: Side?, unprinted_lines: read Set<Int> }

pub LookBack is Iterator {
  fn next(edit self) -> read Piece? {
    at = try @earlier.find_last_where(piece => is_on_sheet(piece, @hand, @unprinted_lines))
    pieces = @earlier
    @earlier = pieces[..at]
    pieces[at]
  }
}

// Whether it's a mark that nothing is printed for.
fn is_silent(piece: Piece) -> Bool {
  piece.content is :mark(marked) and (marked.is_declaration() or marked is :only(_) | :end_only)
}

pub fn is_printed_blank(piece: Piece) -> Bool {
  match piece.content {
    :prose(words) | :mark(:fixed(words) | :part(words)) => words.is_blank()
    :mark(:direction(Direction { heading: :unhanded(word), .. })) => word.is_blank()
    else => is_silent(piece)
  }
}

pub spec fn hide_no_words(lines: Set<Int>, pieces: [Piece]) -> Bool {
  every piece in pieces {
    if lines.has(piece.place.line) {
      piece.content is not :mark(:distance(_))
        and if piece.content is :prose(prose) { prose.is_blank() }
    }
  }
}

// Each run of pieces with one line number has all of that line.
proof fn lines_are_whole(pieces: [Piece]) {
  require document.lines_ascend(pieces)
  decreases pieces.size
  claim every line in pieces.chunks_by(piece => piece.place.line) {
    every piece in pieces {
      if piece.place.line == line[0].place.line { line.has(piece) }
    }
  }

  first = pieces.chunks_by(piece => piece.place.line).first() else return
  rest = pieces[first.size..]
  lines_are_whole(rest)
  prove every piece in first { piece.place.line == pieces[0].place.line }

  // Since lines ascend, the first one doesn't come back.
  prove every piece in rest { pieces[0].place.line < piece.place.line }
  prove every line in rest.chunks_by(piece => piece.place.line) { rest.has(line[0]) }
}
