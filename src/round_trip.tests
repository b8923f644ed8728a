// Tests that mirroring twice restores text that has every kind of mark, however it's spelled.
import ./helpers { Capitals, line_for, mirrored }
import ./words

// Some of the names have words in them that the parser looks for.
table Part | label: Str        | partner: Str            | unit: Str {
  arm      | "LA-100"          | "RA-100"                | "in"
  other    | "RA-100"          | "LA-100"                | "in"
  rail     | "3 in from the é" | "fixed end of the rail" | "mm"
  plate    | "sofa left"       | "part"                  | "cm"
}

const declarations = Part.all
    .map(
      part => "\{pair {part.label} | {part.partner}} \{width {part.label} = 70000 {part.unit}}\n"
    )
    .join("")
  + `{hand right}`
  + Part.all.map(part => "\{step {part.label}}").join("")

table Frame  | prefix: Str {
  worker     | ""
  fixed      | "fixed "
  sofa       | "sofa "
  fixed_sofa | "fixed sofa "
}

type Prose = words | space | tab | line_feed | carriage_return | byte_order_mark | open | close

type Item =
  | prose(Prose)
  | word(Choice)
  | side(Frame, Choice)
  | part(Part)
  | distance(whole: u16, sixteenths: u8, Frame, Choice, Part)
  | level_distance(whole: u16, Part)
  | facing(is_upturned: Bool)
  | hand
  | step
  | see(Part)
  | passage(is_left: Bool, Frame, Choice)

data Choice { row: u8, is_left: Bool, capitals: Capitals }

fn Choice.among(self, rows: [(Text, Text)]) -> Text {
  (left, right) = rows[Int(@row) % rows.size]
  @capitals.apply(if @is_left { left } else { right })
}

fn amount(whole: Int, sixteenths: Int, unit: Str) -> Text {
  if sixteenths == 0 { return "{whole} {unit}" }
  if unit != "in" {
    return "{"{whole}.{(sixteenths * 625).zero_pad(4)}".trim_end_chars("0")} {unit}"
  }

  proper = "{sixteenths / sixteenths.gcd(16)}/{16 / sixteenths.gcd(16)} in"
  if whole == 0 { proper } else { "{whole} {proper}" }
}

fn Item.text(self) -> Text {
  match self {
    :prose(prose) => ["é left", " ", "\t", "\n", "\r", "\u{feff}", `{{`, `}}`][Int(prose)]
    :word(choice) => " \{{choice.among(words.opposites)}}"
    :side(frame, choice) => "\{{frame.prefix}{choice.among(words.sides)}}"
    :part(part) => "\{part {part.label}}"
    :distance(whole, sixteenths, frame, choice, part) => {
      edge = frame.prefix + choice.among(words.sides)
      "\{{amount(whole, sixteenths % 16, part.unit)} from the {edge} end of the {part.label}}"
    }
    :level_distance(whole, part) => "\{{whole} mm from the fixed Top edge of the {part.partner}}"
    :facing(is_upturned) => if is_upturned { `{facing upturned back}` } else { `{facing back}` }
    :hand => `{hand right}`
    :step => `{step}, `
    :see(part) => "\{see {part.label}}, "
    :passage(is_left, frame, choice) => "\n" + line_for(
      if is_left { :left } else { :right },
      "\{{frame.prefix}{choice.among(words.sides)}}",
    )
  }
}

test "well-marked text is accepted, and mirroring it twice restores it" (items: List<Item>) {
  text = `{facing front}` + items.map(item => item.text()).join("") + declarations
  expect mirrored(mirrored(text)) == text
}

table Typo | text: Str {
  space    | " "
  tab      | "\t"
  zero     | "0"
  point    | "."
  hyphen   | "-"
  slash    | "/"
  capital  | "L"
  no_break | "\u{a0}"
  fixed    | "fixed "
  nothing  | ""
}

test "a mark with a typo is refused, or else restored" (item: Item, typo: Typo, replaces: Bool) {
  chars = item.text().char_list().map(c => "{c}")
  for at in 0..chars.size {
    damaged = chars[..at].join("") + typo.text + chars[at + Int(replaces)..].join("")
    text = `{facing front}` + damaged + declarations
    once = mirrored(text) catch _ { continue }
    expect mirrored(once) == text
  }
}
