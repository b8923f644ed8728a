// What the search for unmarked words gives.

pub table Kind | label: Str {
  direction    | "direction"
  handed_part  | "handed part"
}

// `start` and `end` count characters from the beginning of the instructions. `words` quotes all
// that's between them, except that a name's quotation leaves out the braces of its direction marks.
pub data Finding { start: Int, end: Int, kind: Kind, words: List<Char> }
  where kind == :handed_part or words.size == end - start

pub fn Finding.message(self) -> Text {
  on_one_line = Text.from_chars(@words).words().list().join(" ")
  "unmarked {@kind.label} \"{on_one_line}\""
}
