import server/scenarios { CommandResult, run_command }
import ./helpers { Capitals, mirrored, printed }
import ./main { with_tool }
import ./words

test "only the sofa's sides depend on what the worker faces, and only unfixed ones on the hand" {
  (facing, original, image) = each(
    ("front", "left Left left cw", "right Right left ccw"),
    ("back", "left Right right cw", "right Left right ccw"),
    ("upturned", "left Right right cw", "right Left right ccw"),
    ("upturned back", "left Left left cw", "right Right left ccw"),
  )
  marked = "\{facing {facing}}\n" + `{left} {sofa Left} {fixed sofa left} {cw}`
  expect printed(marked).lines()[1] == original
  expect printed(mirrored(marked)).lines()[1] == image
}

test "each word for a side of the sofa is printed as the hand that it's on" {
  (left, right) = each(words.sides)
  capitals = each(Capitals.all)
  (one, other) = (capitals.apply(left), capitals.apply(right))
  both = "\n\{sofa {one}} \{sofa {other}}"
  expect printed(`{facing front}` + both).lines()[1] == "{one} {other}"
  expect printed(`{facing back}` + both).lines()[1] == "{other} {one}"
}

test "a facing lasts until the next one, even within a line" {
  expect printed(`{facing front} {sofa left} {facing back} {sofa left}`)
    == "Face the front of the frame. left Face the back of the frame. right"
}

test "declarations leave no blank lines, and other blank lines stay" {
  expect printed("\u{feff}\{pair a | b} \{width a = 1 in}\r\n\r\n\{part a}\{pair c | d} \{\{x}}\n")
    == "\u{feff}\r\na \{x}\n"
}

test "the hand is left off the sheet like any other declaration" {
  expect printed("\{hand left}\nGo\{hand left}.\n \{hand left} \{pair a | b}\n") == "Go.\n"
}

test "a sheet has its own hand's passages as they're written, and none of the other's" {
  rest = "\r\nA\r\n \{only left} \r\n\{left}\r\n\r\n\{end only}\r\n"
    + "\{only right}\r\n\r\nB \{\{\r\n\t\{end only}\r\nC"
  expect printed(`{hand left}` + rest) == "A\r\nleft\r\n\r\nC"
  expect printed(`{hand right}` + rest) == "A\r\n\r\nB \{\r\nC"
}

test "a byte-order mark before a passage is kept on both sheets" {
  start = "\u{feff}\{only left}\nA\n\{end only}\n"
  expect printed(start + `{hand left}`) == "\u{feff}A\n"
  expect printed(start + `{hand right}`) == "\u{feff}"
}

test "a line of declarations leaves nothing behind, even if it ends in a no-break space" {
  expect printed("\{pair a | b} \u{a0}\nGo.") == "Go."
}

test "the other hand's sheet keeps a byte-order mark, line endings and fixed words" with scenarios {
  input = "\u{feff}\{hand right}\r\n\{pair LA-1 | RA-1}\r\n\{width LA-1 = 100 mm}\r\n"
    + "\{facing upturned back}\r\n"
    + "Drill \{33 1/3 mm from the fixed sofa left edge of the RA-1}, "
    + "then \{0.25 mm from the sofa right edge of the RA-1} \{\{twice}}.\r\n"
    + "Use the \{fixed 3rd hole from the left}, \{fixed 2 in from the top, at RIGHT-ANGLES}.\r\n"
  stdout = "\u{feff}Face the back of the upturned frame.\r\n"
    + "Drill 66 2/3 mm from the left edge of the LA-1, "
    + "then 0.25 mm from the left edge of the LA-1 \{twice}.\r\n"
    + "Use the 3rd hole from the left, 2 in from the top, at RIGHT-ANGLES.\r\n"
  with_tool(() => {
    expect run_command("print - --hand left", input: input) == CommandResult { stdout }
  })
}

// The model's worker stands somewhere, reads the sheet, and lays a tape along a rail. Lengths are
// in tenths of a millimeter, and a position is from the sofa's left.
table Stance    | label: Str      | half_turns: Int {
  front         | "front"         | 0
  back          | "back"          | 1
  upturned      | "upturned"      | 1
  upturned_back | "upturned back" | 2
}

data Hole { stance: Stance, tape: u16, is_from_left: Bool, is_fixed: Bool, is_sofas_side: Bool }

fn millimeters(tenths: Int) -> Text {
  if tenths % 10 == 0 { "{tenths / 10} mm" } else { "{tenths / 10}.{tenths % 10} mm" }
}

fn Hole.marked(self, width: Int) -> Text {
  edge = (if @is_fixed { "fixed " } else { "" })
    + (if @is_sofas_side { "sofa " } else { "" })
    + (if @is_from_left { "left" } else { "right" })
  tape = millimeters(Int(@tape) % (width + 1))
  "\{facing {@stance.label}}\n\{{tape} from the {edge} end of the rail}\n"
}

fn drilled(line: Str, stance: Stance, width: Int) -> Int {
  [number, "mm", "from", "the", side, "end", "of", "the", "rail"] =
    line.words().list() else panic("not a distance")
  (whole, tenth) = number.cut('.')
  tape = (whole + (tenth else "0")).to_int() else panic("not a number")
  is_from_sofas_left = (side == "left") == (stance.half_turns % 2 == 0)
  if is_from_sofas_left { tape } else { width - tape }
}

test "the two hands' workers drill holes that mirror each other" (holes: List<Hole>, width: u16) {
  marked = "\{width rail = {millimeters(width)}}\n" + holes.map(hole => hole.marked(width)).join("")
  one = printed(marked)
  other = printed(mirrored(marked))
  for at, hole in holes {
    position = drilled(one.lines()[2 * at + 1], hole.stance, width)
    expect drilled(other.lines()[2 * at + 1], hole.stance, width) == width - position

    tape = Int(hole.tape) % (Int(width) + 1)
    if hole.is_sofas_side {
      expect position == if hole.is_from_left { tape } else { width - tape }
    }
  }
}
