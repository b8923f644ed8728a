// What each mark becomes when the product is reflected from left to right.
import ./direction { Direction, Word }
import ./fraction { add_up_to }
import ./length { Length }
import ./mark { Distance, Mark }
import ./parts { Parts }

pub type Problem =
  | unpaired(part: Text)
  | no_width(part: Text)
  | other_unit(part: Text, width: Length)
  | off_the_part(part: Text, width: Length)

pub fn Problem.message(self) -> Text {
  match self {
    :unpaired(part) => "\"{part}\" has no known opposite; declare \{pair {part} | ...}"
    :no_width(part) => "\"{part}\" has no known width; declare \{width {part} = ...}"
    :other_unit(part, width) =>
      "\"{part}\" is {width.text()} wide, so give this distance in the same unit"
    :off_the_part(part, width) => "\"{part}\" is only {width.text()} wide"
  }
}

pub fn of_mark(original: Mark, known: Parts) -> Mark {
  claim succeeds == has_image(original, known)
  claim if succeeds { is_image(original, result, known) }

  match original {
    :direction(before) => :direction(of_direction(before))
    :distance(before) => :distance(of_distance(before, known))
    :part(name) if known.is_handed(name) => :part(known.opposite(name))
    :part(name) => fail Problem.unpaired(name)
    :hand(side) => :hand(side.opposite())
    :fixed(_) | :facing(_) | :pair(_, _) | :width(_, _) => original
    :only(_) | :end_only | :step(_) | :see(_) => original
  }
}

fn of_direction(original: Direction) -> Direction {
  if original.is_fixed { return original }

  match original.heading {
    :worker(word) => Direction { ..original, heading: :worker(of_word(word)) }
    :sofa(word) => Direction { ..original, heading: :sofa(of_word(word)) }
    :unhanded(_) => original
  }
}

fn of_word(word: Word) -> Word { Word { ..word, side: word.side.opposite() } }

fn of_distance(original: Distance, known: Parts) -> Distance {
  width = known.width(original.part) else fail Problem.no_width(original.part)
  var image = Distance {
    ..original,
    edge: of_direction(original.edge),
    part: known.opposite(original.part),
  }

  if original.edge.heading is :unhanded(_) { return image }

  if original.length.unit != width.unit { fail Problem.other_unit(original.part, width) }
  rest =
    width.amount.minus(original.length.amount) else fail Problem.off_the_part(original.part, width)
  if original.edge.is_fixed { image.length.amount = rest }
  image
}

pub spec fn has_image(original: Mark, known: Parts) -> Bool {
  match original {
    :part(name) => known.is_handed(name)
    :distance(distance) => known.width(distance.part) is some(width) and is_on_part(distance, width)
    else => true
  }
}

pub spec fn is_image(original: Mark, image: Mark, known: Parts) -> Bool {
  match original {
    :direction(before) => image is :direction(after) and is_mirrored_direction(before, after)
    :part(name) => image is :part(other) and other != name and other == known.opposite(name)
    :distance(before) => image is :distance(after)
      and after.part == known.opposite(before.part)
      and known.width(before.part) is some(width)
      and is_mirrored_distance(before, after, width)
    :hand(side) => image is :hand(other) and other != side
    else => image == original
  }
}

spec fn is_mirrored_direction(before: Direction, after: Direction) -> Bool {
  if before.is_fixed { return after == before }

  not after.is_fixed and match before.heading {
    :worker(word) => after.heading is :worker(other) and are_opposites(word, other)
    :sofa(word) => after.heading is :sofa(other) and are_opposites(word, other)
    :unhanded(_) => after.heading == before.heading
  }
}

spec fn are_opposites(a: Word, b: Word) -> Bool {
  a.side != b.side and a.opposites == b.opposites and a.casing == b.casing
}

// A width says nothing of how far a part reaches from its front or its top.
spec fn is_on_part(distance: Distance, width: Length) -> Bool {
  distance.edge.heading is :unhanded(_)
    or (distance.length.unit == width.unit and distance.length.amount.is_at_most(width.amount))
}

// A point and its mirror image are equally far from opposite sides, so their distances from one
// side add up to the width.
spec fn is_mirrored_distance(before: Distance, after: Distance, width: Length) -> Bool {
  is_from_same_side = after.edge == before.edge and before.edge.heading is not :unhanded(_)

  is_mirrored_direction(before.edge, after.edge)
    and after.noun == before.noun
    and after.length.unit == before.length.unit
    and if is_from_same_side {
      add_up_to(before.length.amount, after.length.amount, width.amount)
    } else {
      after.length.amount == before.length.amount
    }
}

// A mirror image can always be mirrored in turn, so a distance never ends up off its part.
pub proof fn image_is_never_refused(original: Mark, image: Mark, known: Parts) {
  require has_image(original, known), is_image(original, image, known)
  claim has_image(image, known)

  (:distance(first), :distance(second)) = (original, image) else return
  width = known.width(first.part) else return
  if second.length != first.length {
    fraction.rest_is_at_most_total(width.amount, first.length.amount, second.length.amount)
  }
}

pub proof fn mirroring_twice_restores(original: Mark, once: Mark, twice: Mark, known: Parts) {
  require is_image(original, once, known), is_image(once, twice, known)
  claim twice == original

  (:distance(first), :distance(second), :distance(third)) = (original, once, twice) else return
  width = known.width(first.part) else return
  if first.edge.is_fixed and first.edge.heading is not :unhanded(_) {
    fraction.rest_of_rest(
      width.amount, first.length.amount, second.length.amount, third.length.amount,
    )
  }
}
