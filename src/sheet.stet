// The sheet that a worker reads: prose with no marks, and every side as the worker sees it.
import ./direction { Direction, View, Word }
import ./instructions { Instructions }
import ./mark { Mark }

const byte_order_mark = "\u{feff}"

pub fn text(marked: Instructions) -> Text {
  var sheet = "", view: View? = none
  for pieces in marked.pieces.chunks_by(piece => piece.place.line) {
    var line = ""
    for piece in pieces {
      if piece.content is :mark(:facing(next)) { view = next }
      match piece.content {
        :prose(prose) => line.add(prose)
        :brace(brace) => line.push_char(brace)
        :mark(found) => line.add(as_prose(found, view))
      }
    }

    // A line that only declares things leaves no blank line behind.
    has_declaration = pieces.any(piece => piece.content is :mark(:pair(_, _) | :width(_, _)))
    is_dropped = has_declaration and line.trim_prefix(byte_order_mark).is_blank()
    sheet.add(if is_dropped { line.trim() } else { line })
  }

  sheet
}

fn as_prose(marked: Mark, view: View?) -> Text {
  match marked {
    :direction(found) => as_seen(found, view)
    :fixed(words) | :part(words) => words
    :distance(distance) => distance.phrase(as_seen(distance.edge, view))
    :facing(next) => "Face {next.description}."
    :pair(_, _) | :width(_, _) => ""
  }
}

fn as_seen(marked: Direction, view: View?) -> Text {
  match marked.heading {
    :worker(word) => word.text()
    :sofa(word) => {
      facing = view else panic("instructions.read refuses a side of the sofa before any facing")
      Word { ..word, side: facing.hand_for(word.side) }.text()
    }
    :unhanded(word) => word
  }
}
