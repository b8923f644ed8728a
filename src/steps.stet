// Numbers each sheet's steps, and refuses a name that doesn't pick out just one of them.
import ./direction { Side }
import ./document { Piece, Refused, Remark }

// One sheet's named steps. `repeats` has the position of each that takes an earlier one's name.
type Numbering { hand: Side?, numbers: Map<Text, Int>, repeats: Set<Size> }

// The number of each named step on this hand's sheet. Fails with the mistakes on either sheet.
pub fn numbers(pieces: [Piece], hand: Side?) -> Map<Text, Int> {
  claim if succeeds { are_numbered(result, pieces, hand) }

  if not pieces.any(piece => piece.content is :mark(:step(_) | :see(_))) { return Map() }

  own = Numbering(pieces, hand)
  other = Numbering(pieces, hand?.opposite())
  var reasons = List<Remark>()
  for at, piece in pieces {
    invariant if reasons.is_empty() {
      every i in 0..at { not own.is_wrong(pieces[i], i) }
    }

    :mark(:step(some(name)) | :see(name)) = piece.content else continue
    hand_at_fault = match (own.is_wrong(piece, at), other.is_wrong(piece, at)) {
      (false, false) => continue
      (true, false) => own.hand
      (false, true) => other.hand
      (true, true) => none
    }

    reasons.push(Remark { place: piece.place, message: message(piece, name, hand_at_fault) })
  }

  if not reasons.is_empty() { fail Refused { reasons } }
  own.numbers
}

fn Numbering.new(pieces: [Piece], hand: Side?) -> Numbering {
  claim result.hand == hand
  claim every name, _ in result.numbers { has_step(pieces, hand, name) }
  claim every at, piece in pieces {
    if piece.is_for(hand)
        and piece.content is :mark(:step(some(name)))
        and not result.repeats.has(at) {
      result.numbers.get(name) is some(found) and found == count(pieces[..at + 1], hand)
    }
  }

  var named = Map<Text, Int>(), repeats = Set<Size>(), number = 0
  for at, piece in pieces {
    invariant number == count(pieces[..at], hand)

    :mark(:step(label)) = piece.content else continue
    if not piece.is_for(hand) { continue }

    number += 1
    name = label else continue
    if named.has(name) { repeats.add(at) } else { named[name] = number }
  }

  Numbering { hand, numbers: named, repeats }
}

fn Numbering.is_wrong(self, piece: Piece, at: Size) -> Bool {
  match piece.content {
    :mark(:step(some(_))) => @repeats.has(at)
    :mark(:see(name)) => piece.is_for(@hand) and not @numbers.has(name)
    else => false
  }
}

// With no hand, the mistake is on both sheets.
fn message(piece: Piece, name: Str, hand: Side?) -> Text {
  sheet = if hand is some(side) { "the {side.name}-hand sheet" } else { "the sheet" }
  if piece.content is :mark(:step(_)) {
    "{sheet} already has a step named \"{name}\"; give this one another name"
  } else {
    "{sheet} has no step named \"{name}\"; name one with \{step {name}}, "
      + "or take this reference off that sheet"
  }
}

// How many steps these pieces put on this hand's sheet.
pub spec fn count(pieces: [Piece], hand: Side?) -> Int {
  pieces.count(piece => piece.is_for(hand) and piece.content is :mark(:step(_)))
}

// Every named step on the sheet has its own number there, and every reference names one of them.
pub spec fn are_numbered(named: Map<Text, Int>, pieces: [Piece], hand: Side?) -> Bool {
  every at, piece in pieces {
    if piece.is_for(hand) {
      match piece.content {
        :mark(:step(some(name))) =>
          named.get(name) is some(number) and number == count(pieces[..at + 1], hand)
        :mark(:see(name)) => has_step(pieces, hand, name)
        else => true
      }
    }
  }
}

spec fn has_step(pieces: [Piece], hand: Side?, name: Text) -> Bool {
  any piece in pieces {
    piece.is_for(hand) and piece.content is :mark(:step(some(found))) and found == name
  }
}
