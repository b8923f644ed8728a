// Puts together what's searched of a sheet. Every character keeps its position in the instructions.
// What isn't printed turns to spaces, so that the lines around it meet.
import ../direction { Side }
import ../document { Piece }
import ../instructions { Instructions }
import ../layout
import ../parts { Parts }

// It stands in for each character that isn't searched. No word or name can have it.
const blank = '{'

// A direction that a part's name may be spelled with, as in {LH}-100. `size` counts the whole mark.
pub data DirectionMark { size: Size, word: Text, mirrored: Text }

// Each direction mark is under the position where it starts.
pub type SearchedSheet { pub readonly chars: List<Char>, direction_marks: Map<Int, DirectionMark> }

// What starts at one position.
pub type Token = character(Char) | direction(read DirectionMark) | not_searched

// A hand's sheet, or with no hand, what both share. Without `keeps_directions`, a direction mark is
// like any other, which saves time.
pub fn SearchedSheet.new(
  original: Instructions,
  hand: Side?,
  keeps_directions: Bool,
) -> SearchedSheet {
  claim result.chars == text_of(original, hand)

  var chars = List<Char>(), direction_marks = Map<Int, DirectionMark>()
  for at, piece in original.pieces {
    text = searched_or_spaces(piece, original, hand)
    if keeps_directions and direction_mark(piece, original.image[at], text.size) is some(marked) {
      direction_marks[chars.size] = marked
    }

    chars.append(text)
  }

  SearchedSheet { chars, direction_marks }
}

pub fn SearchedSheet.token_at(self, at: Size) -> Token {
  if @chars[at] != blank { return :character(@chars[at]) }
  if @direction_marks.get(at) is some(marked) { :direction(marked) } else { :not_searched }
}

pub spec fn text_of(original: Instructions, hand: Side?) -> [Char] {
  original.pieces.flat_map(piece => searched_or_spaces(piece, original, hand))
}

fn searched_or_spaces(piece: Piece, original: Instructions, hand: Side?) -> List<Char> {
  claim result.size == searched_text(piece, original.known).size

  // No shared words are passed over.
  claim if original.pieces.has(piece)
      and piece.only is none
      and (piece.content is :mark(:distance(_))
        or (piece.content is :prose(prose) and not prose.is_blank())) {
    result == searched_text(piece, original.known)
  }

  text = searched_text(piece, original.known)
  is_printed = layout.is_on_sheet(piece, hand, original.unprinted_lines)
  if is_printed { text } else { List.filled(text.size, ' ') }
}

// The piece as it's written, with what's marked blanked out.
fn searched_text(piece: Piece, known: Parts) -> List<Char> {
  claim if piece.content is :prose(prose) {
    result == prose.chars.remaining()
  } else {
    result.first() == blank and result.last() == blank
  }

  claim if piece.content is :mark(:distance(distance)) and not known.is_handed(distance.part) {
    result.ends_with([blank] + distance.part.chars.remaining() + [blank])
  }

  marked = match piece.content {
    :prose(prose) => return prose.char_list()
    :brace(_) => return [blank, blank]
    :mark(found) => found
  }

  // A "left rail" that was never paired keeps its name, even inside a mark.
  name: List<Char> = match marked {
    :distance(distance) if not known.is_handed(distance.part) => distance.part.char_list()
    else => []
  }

  [blank] + List.filled(marked.text().char_count() - name.size - 2, blank) + name + [blank]
}

// A fixed direction is left out, and so is one in a passage, since those are as the writer wants
// them.
fn direction_mark(piece: Piece, image: Piece, size: Size) -> DirectionMark? {
  (:mark(:direction(marked)), :mark(:direction(flipped))) =
    (piece.content, image.content) else return none
  if marked.is_fixed or piece.only is not none { return none }
  DirectionMark { size, word: marked.heading.word(), mirrored: flipped.heading.word() }
}
