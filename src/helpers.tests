// Ways to write marked text and to see what becomes of it, for any module's tests.
import ./instructions
import ./sheet

// Each mistake that the text is refused for, as "LINE:COLUMN: MESSAGE".
pub fn reasons_for(text: Str) -> List<Text> {
  _ = instructions.read(text) catch e {
    return e.reasons.map(reason => "{reason.place.line}:{reason.place.column}: {reason.message}")
  }

  []
}

pub fn printed(text: Str) -> Text { sheet.text(instructions.read(text)) }

pub fn mirrored(text: Str) -> Text { instructions.read(text).mirrored_text() }

pub type Capitals = lower | first | upper

pub fn Capitals.apply(self, word: Str) -> Text {
  match self {
    :lower => word
    :first => word.first_bytes(1).upper_ascii() + word.trim_prefix(word.first_bytes(1))
    :upper => word.upper_ascii()
  }
}

// What an editor or a word processor may leave where it breaks a word, or keeps it from breaking.
pub const breaks: List<Text> = [
  "-\n",
  "-\r\n   ",
  "\n",
  "\u{ad}",
  "\u{ad}\n",
  "\u{200b}",
  "\u{2060}",
  "\u{a0}",
  "\u{2011}",
]

// Which sheets a line is on.
pub type Sheets = both | left | right

pub const either_hand: List<Sheets> = [:left, :right]

// The line, in a passage unless it's for both sheets.
pub fn line_for(sheets: Sheets, line: Str) -> Text {
  if sheets == :both { "{line}\n" } else { "\{only {sheets.name}}\n{line}\n\{end only}\n" }
}
