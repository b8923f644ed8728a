// Ways to write marked text and to see what becomes of it, for any module's tests.
import ./instructions
import ./sheet
import ./unmarked

// Each mistake that the text is refused for, as "LINE:COLUMN: MESSAGE".
pub fn reasons_for(text: Str) -> List<Text> {
  _ = instructions.read(text) catch e {
    return e.reasons.map(reason => "{reason.place.line}:{reason.place.column}: {reason.message}")
  }

  []
}

// What `check` lists, as "LINE:COLUMN MESSAGE".
pub fn listed(text: Str) -> List<Text> {
  unmarked.remarks(instructions.read(text))
    .map(remark => "{remark.place.line}:{remark.place.column} {remark.message}")
}

pub fn printed(text: Str) -> Text { sheet.text(instructions.read(text)) }

pub fn mirrored(text: Str) -> Text { instructions.read(text).mirrored_text() }

pub type Capitals = lower | first | upper

pub fn Capitals.apply(self, word: Str) -> Text {
  match self {
    :lower => word
    :first => word.first_bytes(1).upper_ascii() + word.trim_prefix(word.first_bytes(1))
    :upper => word.upper_ascii()
  }
}

// Each bit says whether one character is a capital, if it's a letter from A to Z.
pub fn with_capitals(name: Str, bits: Int) -> Text {
  var written = ""
  for at, c in name.char_list() {
    written.push_char(if (bits >> at) % 2 == 1 { c.upper_ascii() } else { c.lower_ascii() })
  }

  written
}

// What an editor or a word processor may leave where it breaks a word, or keeps it from breaking.
pub const breaks: List<Text> = [
  "-\n",
  "-\r\n   ",
  "\n",
  "\u{ad}",
  "\u{ad}\n",
  "\u{200b}",
  "\u{2060}",
  "\u{a0}",
  "\u{2011}",
]

// Which sheets a line is on.
pub type Sheets = both | left | right

pub const either_hand: List<Sheets> = [:left, :right]

// The line, in a passage unless it's for both sheets.
pub fn line_for(sheets: Sheets, line: Str) -> Text {
  if sheets == :both { "{line}\n" } else { "\{only {sheets.name}}\n{line}\n\{end only}\n" }
}
