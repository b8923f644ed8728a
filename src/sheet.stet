// The sheet that a worker reads: prose with no marks, and every side as the worker sees it.
import ./declared
import ./direction { Direction, Side, View, Word }
import ./document { Piece, byte_order_mark, facing_after }
import ./fraction { add_up_to }
import ./instructions { Instructions }
import ./layout
import ./length { Length }
import ./mark { Mark }
import ./passages
import ./steps

pub fn text(marked: Instructions) -> Text {
  claim result.bytes == sheet_of(marked.pieces.chunks_by(piece => piece.place.line), marked)

  var sheet = "", view: View? = none, step = 0
  lines = marked.pieces.chunks_by(piece => piece.place.line)
  for at, pieces in lines {
    // The sheet so far is that of the lines so far.
    invariant sheet.bytes == sheet_of(lines[..at], marked)
    invariant view == facing_after_lines(lines[..at])
    invariant step == steps_in_lines(lines[..at], marked)

    sheet.add(line_text(pieces, marked, edit view, edit step))
  }

  sheet
}

fn line_text(pieces: [Piece], marked: Instructions, edit view: View?, edit step: Int) -> Text {
  claim result.bytes == line_of(pieces, marked, old view, old step)
  claim view == facing_after(pieces, old view)
  claim step == old step + steps.count(pieces, marked.hand)

  var line = ""
  for at, piece in pieces {
    invariant line.bytes == words_of(pieces[..at], marked, old view, old step)
    invariant view == facing_after(pieces[..at], old view)
    invariant step == old step + steps.count(pieces[..at], marked.hand)
    invariant line.is_blank() == every earlier in pieces[..at] {
      not earlier.is_for(marked.hand) or layout.is_printed_blank(earlier)
    }

    if piece.content is :mark(:facing(next)) { view = next }
    if not piece.is_for(marked.hand) { continue }

    if piece.content is :mark(:step(_)) { step += 1 }
    match piece.content {
      :prose(prose) => line.add(prose)
      :brace(brace) => line.push_char(brace)
      :mark(found) => line.add(as_prose(found, view, step, marked.step_numbers))
    }
  }

  if not layout.is_unprinted(pieces, marked.hand) { return line }
  if line.starts_with(byte_order_mark) { byte_order_mark } else { "" }
}

fn as_prose(marked: Mark, view: View?, step: Int, named: Map<Text, Int>) -> Text {
  claim result.bytes == wording(marked, view, step, named)

  match marked {
    :direction(found) => as_seen(found, view)
    :fixed(words) | :part(words) => words
    :distance(distance) => distance.phrase(as_seen(distance.edge, view))
    :facing(next) => "Face {next.description}."
    :step(_) => "{step}"
    :see(name) =>
      "{named.get(name) else panic("instructions.read refuses a reference with no step")}"
    :pair(_, _) | :width(_, _) | :hand(_) | :only(_) | :end_only => ""
  }
}

fn as_seen(marked: Direction, view: View?) -> Text {
  match marked.heading {
    :worker(word) => word.text()
    :sofa(word) => {
      facing = view else panic("instructions.read refuses a side of the sofa before any facing")
      Word { ..word, side: facing.hand_for(word.side) }.text()
    }
    :unhanded(word) => word
  }
}

// What follows says what a sheet has to read. It's kept apart from the code above on purpose.
spec fn sheet_of(lines: [[Piece]], marked: Instructions) -> [u8] {
  last = lines.last() else return []
  earlier = lines[..lines.size - 1]
  sheet_of(earlier, marked)
    + line_of(last, marked, facing_after_lines(earlier), steps_in_lines(earlier, marked))
}

spec fn line_of(pieces: [Piece], marked: Instructions, at_first: View?, steps_before: Int) -> [u8] {
  words = words_of(pieces, marked, at_first, steps_before)
  has_silent_mark = any piece in pieces {
    piece.content is :mark(:pair(_, _) | :width(_, _) | :hand(_) | :only(_) | :end_only)
  }

  is_blank = every code in utf8_chars(words) { is_blank_char(code) }
  if not has_silent_mark or not is_blank { return words }
  if words.starts_with("\u{feff}") { "\u{feff}".bytes } else { [] }
}

spec fn words_of(
  pieces: [Piece],
  marked: Instructions,
  at_first: View?,
  steps_before: Int,
) -> [u8] {
  last = pieces.last() else return []
  earlier = words_of(pieces[..pieces.size - 1], marked, at_first, steps_before)
  if last.only is some(side) and side != marked.hand { return earlier }

  step = steps_before + steps.count(pieces, marked.hand)
  earlier + match last.content {
    :prose(prose) => prose.bytes
    :brace(brace) => "{brace}".bytes
    :mark(found) => wording(found, facing_after(pieces, at_first), step, marked.step_numbers)
  }
}

spec fn facing_after_lines(lines: [[Piece]]) -> View? {
  last = lines.last() else return none
  facing_after(last, facing_after_lines(lines[..lines.size - 1]))
}

spec fn steps_in_lines(lines: [[Piece]], marked: Instructions) -> Int {
  lines.sum(line => steps.count(line, marked.hand))
}

spec fn wording(marked: Mark, view: View?, step: Int, named: Map<Text, Int>) -> [u8] {
  match marked {
    :direction(found) => word_for(found, view)
    :fixed(words) => words.bytes
    :part(name) => name.bytes
    :distance(distance) => distance.length.text().bytes
      + " from the "
      + word_for(distance.edge, view)
      + " "
      + distance.noun.name
      + " of the "
      + distance.part
    :facing(:front) => "Face the front of the frame.".bytes
    :facing(:back) => "Face the back of the frame.".bytes
    :facing(:upturned) => "Face the front of the upturned frame.".bytes
    :facing(:upturned_back) => "Face the back of the upturned frame.".bytes
    :step(_) => numeral(step)
    :see(name) => if named.get(name) is some(number) { numeral(number) } else { [] }
    :pair(_, _) | :width(_, _) | :hand(_) | :only(_) | :end_only => []
  }
}

spec fn numeral(number: Int) -> [u8] {
  if number < 0 { "-".bytes + decimal(-number) } else { decimal(number) }
}

spec fn word_for(marked: Direction, view: View?) -> [u8] {
  match marked.heading {
    :worker(word) | :sofa(word) =>
      Word { ..word, side: hand(marked, view) else word.side }.text().bytes
    :unhanded(word) => word.bytes
  }
}

spec fn hand(marked: Direction, view: View?) -> Side? {
  match marked.heading {
    :worker(word) => word.side
    :sofa(word) => if (word.side == :left) == sees_left_as_left(view) { :left } else { :right }
    :unhanded(_) => none
  }
}

spec fn sees_left_as_left(view: View?) -> Bool {
  is_behind = view is some(:back | :upturned_back)
  is_rolled_over = view is some(:upturned | :upturned_back)
  is_behind == is_rolled_over
}

// If both hands' sheets measure a shared hole from the same side of the worker, their numbers add
// up to the width that the writer declared. If they measure from opposite sides, the numbers are
// equal.
pub proof fn holes_mirror_each_other(marked: Instructions, at: Size, name: Text, width: Length) {
  require at < marked.pieces.size, declared.is_width(marked.pieces, name, width)
  require marked.pieces[at].only is none
  claim if marked.pieces[at].content is :mark(:distance(original))
      and original.edge.heading is not :unhanded(_)
      and (original.part == name or declared.is_pair(marked.pieces, original.part, name)) {
    marked.image[at].content is :mark(:distance(image))
      and original.length.unit == width.unit
      and image.length.unit == width.unit
      and if hand(original.edge, facing_after(marked.pieces[..at], none))
          == hand(image.edge, facing_after(marked.image[..at], none)) {
            add_up_to(original.length.amount, image.length.amount, width.amount)
          } else {
            original.length.amount == image.length.amount
          }
  }

  both_face_alike(marked, at)
}

// A side or a turn that both sheets have is the same if it's fixed, and opposite if it isn't.
pub proof fn only_fixed_directions_agree(marked: Instructions, at: Size) {
  require at < marked.pieces.size, marked.pieces[at].only is none
  claim if marked.pieces[at].content is :mark(:direction(original))
      and original.heading is not :unhanded(_) {
    marked.image[at].content is :mark(:direction(image))
      and original.is_fixed
        == (hand(original, facing_after(marked.pieces[..at], none))
          == hand(image, facing_after(marked.image[..at], none)))
  }

  both_face_alike(marked, at)
}

// A sheet's sides are worked out for the latest facing in the text. No worker is misled by that,
// since it's also the latest on their own sheet.
pub proof fn worker_has_read_the_facing(marked: Instructions, at: Size) {
  require at < marked.pieces.size, marked.pieces[at].is_for(marked.hand)
  claim facing_after(marked.pieces[..at], none)
    == passages.facing_for(marked.pieces[..at], marked.hand)

  passages.facings_agree(marked.pieces, at, marked.hand)
}

// The sheet is written a line at a time, but its facings and its steps run on from line to line. So
// a step is printed with the number that `steps.are_numbered` gives the references to it.
pub proof fn lines_run_on(lines: [[Piece]], start: [Piece], marked: Instructions) {
  decreases lines.size
  claim steps_in_lines(lines, marked) + steps.count(start, marked.hand)
    == steps.count(lines.flat_map(line => line) + start, marked.hand)
  claim facing_after(start, facing_after_lines(lines))
    == facing_after(lines.flat_map(line => line) + start, none)

  facing_runs_on(lines.flat_map(line => line), start)
  if lines.last() is some(last) { lines_run_on(lines[..lines.size - 1], last, marked) }
}

proof fn facing_runs_on(earlier: [Piece], later: [Piece]) {
  decreases later.size
  claim facing_after(earlier + later, none) == facing_after(later, facing_after(earlier, none))

  if not later.is_empty() { facing_runs_on(earlier, later[..later.size - 1]) }
}

proof fn both_face_alike(marked: Instructions, at: Size) {
  require at <= marked.pieces.size
  decreases at
  claim facing_after(marked.pieces[..at], none) == facing_after(marked.image[..at], none)

  if at > 0 { both_face_alike(marked, at - 1) }
}
