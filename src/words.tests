// The direction words, written out from README.md. Don't build these from the program's own tables,
// or a slip there would change the tests to match.

// Each is the left-hand word, and then its opposite.
pub const sides: List<(Text, Text)> = [
  ("left", "right"),
  ("left-hand", "right-hand"),
  ("leftmost", "rightmost"),
  ("leftward", "rightward"),
  ("leftwards", "rightwards"),
]

pub const turns: List<(Text, Text)> = [("counterclockwise", "clockwise"), ("ccw", "cw")]

pub const labels: List<(Text, Text)> = [
  ("lh", "rh"),
  ("lhs", "rhs"),
  ("laf", "raf"),
  ("lhf", "rhf"),
  ("lsf", "rsf"),
]

pub const opposites: List<(Text, Text)> = sides + turns + labels

pub const unhanded: List<Text> = [
  "front", "back", "rear", "top", "bottom", "up", "down", "forward", "backward", "upward",
  "downward", "inward", "outward",
]

// These are listed, but have to be respelled before they can be marked.
pub const other_spellings: List<Text> = [
  "anticlockwise", "acw", "lefthand", "righthand", "lefthanded", "righthanded", "lefty", "righty",
  "leftside", "rightside",
]

// So do these, which may also end in a full stop.
pub const abbreviations: List<Text> = ["l/h", "r/h", "l.h", "r.h", "c.w", "c.c.w"]
