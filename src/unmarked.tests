// What's listed where directions and names meet each other, marks, passages and unprinted lines.
import server/scenarios { CommandResult, run_command, write_file }
import ./helpers { Capitals, Sheets, breaks, either_hand, line_for, listed, with_capitals }
import ./main { with_tool }

test "a direction in a measured part's name is listed unless the part is paired" {
  text = `{1 in from the top edge of the left post} {width left post = 2 in}`
  expect listed(text) == [`1:32 unmarked direction "left"`]
  expect listed(text + `{pair left post | right post}`) == []
}

table Token | text: Str        | listed_as: Str {
  direction | "Left"           | "direction"
  turn      | "anti-clockwise" | "direction"
  label     | "RHF"            | "direction"
  part      | "Ä-1"            | "handed part"
  long_part | "Ä-1 b"          | "handed part"
  near_part | "Ä-10"           | ""
  near_word | "éright"         | ""
  marked    | `{right}`        | ""
  fixed     | `{fixed Ä-1 cw}` | ""
  brace     | `}}`             | ""
}

table Gap   | text: Str {
  space     | " "
  dash      | "—"
  line_feed | "\n"
}

test "just the unmarked words and parts are listed, each where it is" (items: List<(Token, Gap)>) {
  var text = "\{pair Ä-1 | Ä-1 b}\n", expected = List<Text>()
  for (token, gap) in items {
    place = "{text.count("\n") + 1}:{(text.cut_last('\n').1 else text).char_count() + 1}"
    if token.listed_as != "" {
      expected.push("{place} unmarked {token.listed_as} \"{token.text}\"")
    }

    text.add(token.text + gap.text)
  }

  expect listed(text) == expected
}

test "a turn or a paired part is listed once and whole, wherever it's broken" {
  (kind, whole) = each(
    ("direction", "clockwise"),
    ("direction", "Counterclockwise"),
    ("direction", "anti-clockwise"),
    ("handed part", "LA-100"),
    ("handed part", "côté B"),
  )
  chars = whole.char_list()
  at = each(1..chars.size)

  // A break takes the place of a space or a hyphen, if there's one.
  broken = Text.from_chars(chars[..at]).trim_end_chars(ascii_set(" -"))
    + each(breaks)
    + Text.from_chars(chars[at..]).trim_start_chars(ascii_set(" -"))
  last_line = broken.count("\n") + 3
  expect listed("\{pair LA-100 | côté B}\n\{up} {broken}.\nGo left.") == [
    "2:6 unmarked {kind} \"{broken.words().list().join(" ")}\"",
    "{last_line}:4 unmarked direction \"left\"",
  ]
}

test "nothing is joined across a mark or punctuation" {
  between = each(`{up}`, `{fixed -}`, `{{`, ".\n", "s\n")
  expect listed("\{pair LA-100 | RA-100} clock-{between}wise LA-{between}100") == []
}

test "a paired part is listed in the name of a measured part that has no pair" {
  text = `{1 in from the left edge of the LA-100 cleat} {width LA-100 cleat = 4 in}`
    + `{pair LA-100 | RA-100}`
  expect listed(text) == [`1:33 unmarked handed part "LA-100"`]
  expect listed(text + `{pair LA-100 cleat | RA-100 cleat}`) == []
}

test "a measured name with no pair is searched just as prose is" (tokens: List<Token>) {
  name = "the "
    + tokens.filter(token => not token.text.has('}')).map(token => "{token.text}, ").join("")
    + "cleat"
  declarations = "\{pair Ä-1 | Ä-1 b} \{width {name} = 2 in}\n"
  distance = "1 in from the top edge of the {name}"
  expect listed("{declarations}\{{distance}}") == listed("{declarations} {distance}")
}

test "an abbreviation hides nothing that's next to it" {
  expect listed("\{pair H | x}\nL.H.left C.CW R/H/L.H") == [
    `2:1 unmarked direction "L.H"`,
    `2:3 unmarked handed part "H"`,
    `2:5 unmarked direction "left"`,
    `2:12 unmarked direction "CW"`,
    `2:15 unmarked direction "R/H"`,
    `2:17 unmarked handed part "H"`,
    `2:19 unmarked direction "L.H"`,
    `2:21 unmarked handed part "H"`,
  ]
}

const either_file =
  `{hand left} {pair LA-100 | RA-100} {pair arm | arm post} {width left post = 2 in}`

test "nothing in a passage is listed, and what's around it is listed once" {
  inside = each("left, L/H, LA-100", "clock-\nwise", `{1 in from the top edge of the left post}`)
  passage = line_for(each(either_hand), inside)
  expect listed("{either_file}\nleft.\n{passage}é RA-100") == [
    `2:1 unmarked direction "left"`,
    "{3 + passage.count("\n")}:3 unmarked handed part \"RA-100\"",
  ]
}

test "a direction or a name is listed once if it meets across lines that a sheet leaves out" {
  (kind, start, end) =
    each(("direction", "clock-", "wise"), ("direction", "L/", "H"), ("handed part", "LA-", "100"))
  (left, right) = (line_for(:left, "x"), line_for(:right, `{up}`))
  unprinted = each(left, right, "\{only left}\n \{end only} \n", "\{hand left} \{pair a | b}\r\n")
  expect listed("{either_file}\nGo {start}\n{unprinted}{end}")
    == ["2:4 unmarked {kind} \"{start} {end}\""]
  expect listed("{either_file}\nGo {start}\n{left}{right}{end}") == []
}

test "what's wrapped into or out of a passage is listed, but not from one passage to another" {
  (one, other) = (each(Sheets.all), each(Sheets.all))
  line = if one == :both { 2 } else { 3 }
  expect listed("{either_file}\n{line_for(one, "clock-")}\n{line_for(other, "wise")}")
    == if one == :both or other == :both {
      ["{line}:1 unmarked direction \"clock- wise\""]
    } else {
      []
    }
}

test "where the sheets read differently, each place is listed once" {
  passage = line_for(each(either_hand), "x")
  expect listed("{either_file}\narm\n{passage}post") == [`2:1 unmarked handed part "arm post"`]
  expect listed("{either_file}\nanti-\n{passage}clockwise")
    == [`2:1 unmarked direction "anti- clockwise"`, `6:1 unmarked direction "clockwise"`]
}

test "a declaration on a printed line parts a name" {
  expect listed(`LA-{pair LA-100 | RA-100}100`) == []
}

test "a declaration parts a name only if its line is printed" with scenarios {
  input = "Fit LA-\n\{pair LA-100 | RA-100}\n100 first, not RA-\{width rail = 72 in}100.\n"
  stdout = "-:1:5: warning: unmarked handed part \"LA- 100\"\n"
  with_tool(() => {
    expect run_command("check -", input: input) == CommandResult { exit_code: 1, stdout }
  })
}
