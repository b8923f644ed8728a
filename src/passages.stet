// Refuses passages that are misplaced, or that the shared steps around them couldn't rely on.
import ./direction { Side, View }
import ./document { Piece, Refused, Remark, facing_after, open_passage }

table Problem | message: Str {
  shared_line | "put this mark on a line of its own"
  nested      | `this passage is inside another; close that one first with {end only}`
  no_hand     | `a passage needs the file's own hand; declare {hand left} or {hand right}`
  unclosed    | `this passage is never closed; put {end only} after its last line`
  stray_end   | `this closes no passage; remove it, or open one with {only left} or {only right}`
  declaration | "a declaration holds for both hands; move this one out of the passage"
}

pub fn check(pieces: [Piece]) {
  claim if succeeds { nest_nothing(pieces) and end_as_they_began(pieces) }

  has_passage =
    pieces.any(piece => piece.only is not none or piece.content is :mark(:only(_) | :end_only))
  if not has_passage { return }

  check_layout(pieces)
  check_facings(pieces)
}

fn check_layout(pieces: [Piece]) {
  claim if succeeds { nest_nothing(pieces) }

  has_hand = pieces.any(piece => piece.content is :mark(:hand(_)))
  last_end = pieces.last_where(piece => piece.content is :mark(:end_only))
  var reasons = List<Remark>()
  lines = pieces.chunks_by(piece => piece.place.line)
  for done, line in lines {
    invariant if reasons.is_empty() { nest_nothing(lines[..done].flat_map(each => each)) }

    is_shared = line.count(piece => not (piece.content is :prose(prose) and prose.is_blank())) > 1
    spec was_sound = reasons.is_empty()
    for at, piece in line {
      invariant if reasons.is_empty() { was_sound and nest_nothing(line[..at]) }

      is_closed = last_end is some(end) and piece.place.is_before(end.place)
      found = problem(piece, is_shared, has_hand, is_closed) else continue
      reasons.push(Remark { place: piece.place, message: found.message })
    }
  }

  if not reasons.is_empty() { fail Refused { reasons } }
}

fn problem(piece: Piece, shares_line: Bool, has_hand: Bool, is_closed: Bool) -> Problem? {
  :mark(marked) = piece.content else return none
  is_inside = piece.only is not none
  match marked {
    :only(_) | :end_only if shares_line => :shared_line
    :only(_) if is_inside => :nested
    :only(_) if not has_hand => :no_hand
    :only(_) if not is_closed => :unclosed
    :end_only if not is_inside => :stray_end
    _ if is_inside and marked.is_declaration() => :declaration
    else => none
  }
}

// The shared steps after a passage are printed for one facing, whether or not the worker read it.
fn check_facings(pieces: [Piece]) {
  claim if succeeds { end_as_they_began(pieces) }

  var latest: View? = none, shared: View? = none, reasons = List<Remark>()
  for at, piece in pieces {
    invariant shared == facing_for(pieces[..at], none)
    invariant if reasons.is_empty() {
      latest == facing_after(pieces[..at], none) and (shared is not none or latest is none)
    }

    invariant if reasons.is_empty() {
      every i in 0..at { ends_as_it_began(pieces, i) }
    }

    match (piece.content, shared) {
      (:mark(:facing(view)), _) if piece.only is none => {
        latest = view
        shared = view
      }
      (:mark(:facing(view)), some(_)) => latest = view
      (:mark(:facing(_)), none) => {
        message = "a passage can't have the first facing; say what the worker faces before it opens"
        reasons.push(Remark { place: piece.place, message })
      }
      (:mark(:end_only), some(view)) if latest != view => {
        message = "a passage has to end with the facing that it began with; "
          + "put \{facing {view.label}} before this line"
        reasons.push(Remark { place: piece.place, message })
        latest = view
      }
      else => {}
    }
  }

  if not reasons.is_empty() { fail Refused { reasons } }
}

// No passage has another inside it, or a declaration.
pub spec fn nest_nothing(pieces: [Piece]) -> Bool {
  every piece in pieces {
    if piece.content is :mark(:only(_) | :hand(_) | :pair(_, _) | :width(_, _)) {
      piece.only is none
    }
  }
}

pub spec fn end_as_they_began(pieces: [Piece]) -> Bool {
  every at in 0..pieces.size { ends_as_it_began(pieces, at) }
}

spec fn ends_as_it_began(pieces: [Piece], at: Int) -> Bool {
  if 0 <= at < pieces.size and pieces[at].content is :mark(:end_only) {
    facing_after(pieces[..at], none) == facing_for(pieces[..at], none)
  }
}

// The latest facing on this hand's sheet, or with no hand, the latest that both sheets have.
pub spec fn facing_for(pieces: [Piece], hand: Side?) -> View? {
  last = pieces.last() else return none
  if last.is_for(hand) and last.content is :mark(:facing(view)) { return view }
  facing_for(pieces[..pieces.size - 1], hand)
}

// Outside the other hand's passages, a worker has last read the latest facing in the whole text.
pub proof fn facings_agree(pieces: [Piece], at: Size, hand: Side?) {
  require document.know_their_passages(pieces), nest_nothing(pieces), end_as_they_began(pieces)
  require at <= pieces.size
  decreases at
  claim facing_for(pieces[..at], hand)
    == if open_passage(pieces[..at]) is some(side) and side != hand {
      facing_for(pieces[..at], none)
    } else {
      facing_after(pieces[..at], none)
    }

  if at > 0 {
    facings_agree(pieces, at - 1, hand)
    facings_agree(pieces, at - 1, none)
  }
}
