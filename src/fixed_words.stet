// Which fixed words are refused as a distance. As plain words, a distance would stay put, where the
// writer probably meant to fix just its edge.
part of mark

const unit_words: List<Text> = """
  in ins inch inches ft foot feet mm cm m millimeter millimeters millimetre millimetres
  centimeter centimeters centimetre centimetres meter meters metre metres
  """.words()
  .map(word => "{word}")

// A run of letters, and all that's between it and the word before, such as spaces, signs or digits.
type FixedWord { before: Str, letters: Str }

// Fixed words are taken for a distance in two cases, and neither takes in the other.
//
// 1. Without "fixed", they'd be a distance mark. That needs the mark's own wording, but any edge
//    will do, as in `3 in from the top edge of the rail`.
// 2. They look like a length from the left or the right, in any wording, as `3" from left end`
//    does. This is a guess, which needs all of these, in any capitals:
//    - They don't start with a letter.
//    - Their first word that isn't a unit is "from", which rules out `3rd hole from the left`.
//    - Somewhere they have a number, later a "from", and later still a side. That needn't be the
//      first "from", so `(from the top, 3 in from the left)` is refused. A right angle is no side.
fn is_taken_for_distance(text: Str) -> Bool {
  if is_distance_mark(text) { return true }
  if text.chars.first() is some(first) and unicode.is_letter(first) { return false }

  lower = text.lower_ascii()
  words = split_fixed_words(lower)
  words.first_where(word => not unit_words.has(word.letters))?.letters == "from"
    and measures_from_side(words)
}

fn is_distance_mark(body: Str) -> Bool {
  _ = parse_distance(body) catch _ { return false }
  true
}

fn split_fixed_words(text: Str) -> List<FixedWord> {
  var words = List<FixedWord>(), rest = text
  while not rest.is_empty() {
    (before, start) = unicode.split_prefix_where(rest, c => not unicode.is_letter(c))
    (letters, after) = unicode.split_prefix_where(start, unicode.is_letter)
    words.push(FixedWord { before, letters })
    rest = after
  }

  words
}

// Whether they have a number, "from" and a side, in that order.
fn measures_from_side(words: [FixedWord]) -> Bool {
  number = words.find_where(word => word.before.chars.any(is_number)) else return false
  from = words[number..].find_where(word => word.letters == "from") else return false
  any at in number + from..words.size { is_side(words[at]) and not opens_right_angle(words[at..]) }
}

fn is_number(c: Char) -> Bool {
  unicode.category(c) is :decimal_number | :letter_number | :other_number
}

fn is_side(word: FixedWord) -> Bool {
  direction.parse_word(word.letters) is some(found) and found.opposites.names_side
}

// It has just one space or hyphen, since "from the right - angle the bit" does name a side.
fn opens_right_angle(words: [FixedWord]) -> Bool {
  words is [first, second, ..]
    and first.letters == "right"
    and second.letters is "angle" | "angles"
    and second.before.char_list() is [c]
    and (c.is_space() or c is '-' | '\u{2010}' | '\u{2011}')
}
