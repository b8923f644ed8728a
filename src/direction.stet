// Direction words, and the ways that a worker can face the frame.
import unicode

pub type Side = left | right

pub table Side.opposite(self) -> Side {
  :left  => :right
  :right => :left
}

// Words that a mirror exchanges. A word may be in only one row, or mirroring twice couldn't restore
// it. `names_side` is false for turns and labels, which walking around the frame doesn't exchange.
pub table Opposites | left: Str          | right: Str   | names_side: Bool {
  plain             | "left"             | "right"      | true
  hand              | "left-hand"        | "right-hand" | true
  most              | "leftmost"         | "rightmost"  | true
  ward              | "leftward"         | "rightward"  | true
  wards             | "leftwards"        | "rightwards" | true
  turn              | "counterclockwise" | "clockwise"  | false
  short_turn        | "ccw"              | "cw"         | false
  short_hand        | "lh"               | "rh"         | false
  hand_side         | "lhs"              | "rhs"        | false
  arm_facing        | "laf"              | "raf"        | false
  hand_facing       | "lhf"              | "rhf"        | false
  side_facing       | "lsf"              | "rsf"        | false
}

// Directions that are the same in the mirror image.
const unhanded_words: List<Text> = [
  "front", "back", "rear", "top", "bottom", "up", "down", "forward", "backward", "upward",
  "downward", "inward", "outward",
]

// Put before a turn, each of these makes the other turn.
pub const reversing_prefixes: List<Text> = ["counter", "anti", "contra"]

// Spaces, hyphens and invisible characters, which come between the parts of a word like
// "counter-clockwise".
pub fn is_joiner(c: Char) -> Bool {
  c.is_space() or c is '-' | '\u{2010}'..='\u{2015}' | '\u{2212}' or unicode.is_default_ignorable(c)
}

pub type Casing = lower | capitalized | upper

pub data Word { opposites: Opposites, side: Side, casing: Casing }

// A direction's word, with its frame of reference.
pub type Heading =
  | worker(Word)  // as the worker sees it
  | sofa(Word)    // as someone sees it who faces the front of the upright sofa
  | unhanded(Text)

pub data Direction { heading: Heading, is_fixed: Bool }

// Reads "[fixed] [sofa] WORD".
pub fn parse(text: Str) -> Direction? {
  heading = try parse_heading(text.trim_prefix("fixed "))
  Direction { heading, is_fixed: text.starts_with("fixed ") }
}

pub fn Direction.text(self) -> Text {
  heading = match @heading {
    :worker(word) => word.text()
    :sofa(word) => "sofa {word.text()}"
    :unhanded(word) => word
  }

  if @is_fixed { "fixed {heading}" } else { heading }
}

// The word alone, without "sofa".
pub fn Heading.word(self) -> Text {
  match self {
    :worker(word) | :sofa(word) => word.text()
    :unhanded(word) => word
  }
}

fn parse_heading(text: Str) -> Heading? {
  if unhanded_words.has(text.lower_ascii()) { return :unhanded(text) }
  side = text.strip_prefix("sofa ") else return :worker(try parse_word(text))
  word = try parse_word(side)
  if word.opposites.names_side { :sofa(word) } else { none }
}

pub fn parse_word(text: Str) -> Word? {
  for opposites in Opposites.all {
    for side in Side.all {
      if text.equals_no_case_ascii(opposites.spelling(side)) {
        return Word { opposites, side, casing: casing_of(text) }
      }
    }
  }

  parse_respelled_turn(text)
}

// Reads a spelling such as "counter-clockwise", so that a refusal can give the one to use.
fn parse_respelled_turn(text: Str) -> Word? {
  joined = Text.from_chars(text.chars.filter(c => not is_joiner(c))).lower_ascii()
  prefix = try joined.strip_suffix("clockwise")
  if not prefix.is_empty() and not reversing_prefixes.has(prefix) { return none }
  Word {
    opposites: :turn,
    side: if prefix.is_empty() { :right } else { :left },
    casing: casing_of(text),
  }
}

pub fn Word.text(self) -> Text {
  lower = @opposites.spelling(@side)
  match @casing {
    :lower => lower
    :capitalized => lower[..1].upper_ascii() + lower[1..]
    :upper => lower.upper_ascii()
  }
}

fn Opposites.spelling(self, side: Side) -> Str {
  match side {
    :left => @left
    :right => @right
  }
}

fn casing_of(word: Str) -> Casing {
  if word == word.upper_ascii() {
    :upper
  } else if word[0] is 'A'..='Z' {
    :capitalized
  } else {
    :lower
  }
}

// What the worker faces. Walking to the back of the frame exchanges its sides, and so does rolling
// it over, so doing both puts them back.
pub table View  | label: Str      | description: Str                  | exchanges_sides: Bool {
  front         | "front"         | "the front of the frame"          | false
  back          | "back"          | "the back of the frame"           | true
  upturned      | "upturned"      | "the front of the upturned frame" | true
  upturned_back | "upturned back" | "the back of the upturned frame"  | false
}

// Which of the worker's hands a side of the sofa is on.
pub fn View.hand_for(self, sofa_side: Side) -> Side {
  if @exchanges_sides { sofa_side.opposite() } else { sofa_side }
}

// This is why mirroring can flip a side without asking what the worker faces.
pub proof fn mirror_changes_hand_in_every_view(view: View, sofa_side: Side) {
  claim view.hand_for(sofa_side.opposite()) != view.hand_for(sofa_side)
}
