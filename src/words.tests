// The direction words, written out from README.md. Don't build these from the program's own tables,
// or a slip there would change the tests to match.

// Each is the left-hand word, and then its opposite.
pub const sides: List<(Text, Text)> = [
  ("left", "right"),
  ("left-hand", "right-hand"),
  ("leftmost", "rightmost"),
  ("leftward", "rightward"),
  ("leftwards", "rightwards"),
]

pub const turns: List<(Text, Text)> = [("counterclockwise", "clockwise"), ("ccw", "cw")]

pub const labels: List<(Text, Text)> = [
  ("lh", "rh"),
  ("lhs", "rhs"),
  ("laf", "raf"),
  ("lhf", "rhf"),
  ("lsf", "rsf"),
]

pub const opposites: List<(Text, Text)> = sides + turns + labels

pub const unhanded: List<Text> = [
  "front", "back", "rear", "top", "bottom", "up", "down", "forward", "backward", "upward",
  "downward", "inward", "outward",
]

// These are listed, but have to be respelled before they can be marked.
pub const other_spellings: List<Text> = [
  "anticlockwise", "acw", "lefthand", "righthand", "lefthanded", "righthanded", "lefty", "righty",
  "leftside", "rightside",
]

// So do these, which may also end in a full stop.
pub const abbreviations: List<Text> = ["l/h", "r/h", "l.h", "r.h", "c.w", "c.c.w"]

pub type Capitals = lower | first | upper

pub fn Capitals.apply(self, word: Str) -> Text {
  match self {
    :lower => word
    :first => word.first_bytes(1).upper_ascii() + word.trim_prefix(word.first_bytes(1))
    :upper => word.upper_ascii()
  }
}

// What an editor or a word processor may leave where it breaks a word, or keeps it from breaking.
pub const breaks: List<Text> = [
  "-\n",
  "-\r\n   ",
  "\n",
  "\u{ad}",
  "\u{ad}\n",
  "\u{200b}",
  "\u{2060}",
  "\u{a0}",
  "\u{2011}",
]

// A line for the "left" or the "right" sheet, or for "both".
pub fn for_hand(hand: Str, line: Str) -> Text {
  if hand == "both" { "{line}\n" } else { "\{only {hand}}\n{line}\n\{end only}\n" }
}
