// These read the two hands' sheets as a worker would, to see whether a number joins a distance.
import server/scenarios { CommandResult, read_file, run_command }
import ./helpers { Capitals, Sheets, line_for }
import ./instructions
import ./main { with_tool }
import ./sheet

// What may come between a number and a distance. The only N in a text is the one for its number.
table Between | text: Str {
  nothing     | ""
  space       | " "
  no_break    | "\u{a0}"
  hyphen      | "-"
  dash        | "–"
  invisible   | "\u{200b}"
  line_break  | "\r\n"
  point       | "."
  comma       | ","
  slash       | "/"
  colon       | ":"
  word        | "é"
  brace       | `}}`
  direction   | `{left}`
  facing      | `{facing back}`
  pair        | `{pair a1 | b1}`
  width_line  | "\{width post = 2 in}\n"
  hand        | `{hand left}`
  left_word   | "\n\{only left}\nx\n\{end only}\n"
  right_word  | "\n\{only right}\nx\n\{end only}\n"
  left_part   | "\n\{only left}\n\{part -}\n\{end only}\n"
  right_part  | "\n\{only right}\n\{part -}\n\{end only}\n"
  fixed_digit | `{fixed 2}`
  fixed_dash  | `{fixed -}`
  fixed_point | `{fixed .}`
  part        | `{part a1}`
  dash_part   | `{part -}`
  its_partner | `{part c}`
  feet        | "Ft"
  foot_sign   | "’"
  fixed_feet  | `{fixed feet}`
  foot_part   | `{part foot}`
  not_foot    | `{part toe}`
}

type Gap = List<Between> where it.size <= 6

const declarations =
  `{facing front} {width rail = 72 in} {pair a1 | b1} {pair - | c} {pair foot | toe}`

const foot_units: List<Text> = ["ft", "ft.", "foot", "feet", "'", "’", "′"]

fn is_refused(text: Str) -> Bool {
  _ = instructions.read(declarations + text) catch Refused(refused) {
    expect refused.reasons.all(reason => reason.message.contains("number"))
    return true
  }

  false
}

fn runs_in(printed: Str) -> Bool {
  (_, some(rest)) = printed.cut('N') else panic("the number is missing")
  (gap, some(_)) = rest.cut_text("36 in") else panic("the distance is missing")
  seen = gap.replace("\u{200b}", "")
  trimmed = unicode.trim_where(seen, c => c is ' ' | '\u{a0}' | '-' | '–' | '\r' | '\n')
  seen is "." | "," | "/" or trimmed.is_empty() or foot_units.has(trimmed.lower_ascii())
}

// A letter stands in for the number, so that both sheets can be printed even if it's refused.
fn expect_refusal_to_match_sheets(gap: [Between]) {
  rest = gap.map(between => between.text).join("") + `{36 in from the fixed left end of the rail}`
  one = instructions.read("{declarations}N{rest}\{hand left}")
  other = instructions.read(one.mirrored_text())
  is_misread = runs_in(sheet.text(one)) or runs_in(sheet.text(other))
  for hand in [one, other] {
    for number in ["12", `{step}`, `{step a}, {see a}`] {
      expect is_refused(hand.source[declarations.size..].replace("N", number)) == is_misread
    }
  }
}

test "both hands are refused just when a number would run into a distance on either sheet" {
  expect_refusal_to_match_sheets([each(Between.all), each(Between.all)])
}

test "a refusal matches both sheets, however much is between the number and the distance" (
  gap: Gap,
) {
  expect_refusal_to_match_sheets(gap)
}

test "a refusal matches both sheets, whatever is on either side of a unit for feet" {
  expect_refusal_to_match_sheets([each(Between.all), :feet, each(Between.all)])
}

test "each unit for feet is refused in any capitals, but only whole and after a number" {
  unit = each(Capitals.all).apply(each(foot_units))
  gap = each("", " ", "-\n")
  distance = `{3 in from the fixed left end of the rail}`
  expect is_refused("5{each("", " ")}{unit}{gap}{distance}")
  for apart in ["the {unit}", "\{fixed 5} {unit}", "5 {unit}s", "5 a{unit}", "5 {unit}{unit}"] {
    expect not is_refused("{apart}{gap}{distance}")
  }
}

test "any digit is refused before any edge that's fixed at the left or the right" {
  edge = "fixed {each("", "sofa ")}{each("left", "RIGHT", "Leftmost")}"
  expect is_refused("M{each(0..10)}{each("", " ft")} \{3 in from the {edge} end of the rail}")
}

test "a number may come before a distance that keeps its own" {
  edge = each("left", "sofa right", "top", "fixed top")
  expect not is_refused("12{each("", " ", ".", " ft ")}\{3 in from the {edge} end of the rail}")
}

test "only an unmarked digit from 0 to 9 counts as a number" {
  distance = `{3 in from the fixed left end of the rail}`
  expect not is_refused("{each("", "½", "٣", `{fixed 12}`, `{part a1}`, distance)} {distance}")
}

test "a number and a distance meet only on a sheet that has both" {
  (one, other) = (each(Sheets.all), each(Sheets.all))
  number = line_for(one, "Drill hole 2")
  distance = line_for(other, `{3 in from the fixed left end of the rail}`)
  expect is_refused("\{hand {each("left", "right")}}\n{number}{distance}")
    == (one == other or one == :both or other == :both)
}

test "a number that runs into a recalculated distance is refused by every command" with scenarios {
  (input, place) = each(
    ("\{width rail = 72 in}\nDrill 12 \{3/8 in from the fixed left end of the rail}.\n", "2:10"),
    (
      "\{width rail = 72 in}\n\{facing back}\nDrill hole 2\n"
        + "\{71 5/8 in from the fixed sofa right end of the rail}.\n",
      "4:1",
    ),
    ("\{width rail = 900 mm}\nDrill 12.\{5 mm from the fixed left end of the rail}.\n", "2:10"),
    ("Drill hole 2 \{width rail = 72 in}\{3 in from the fixed left end of the rail}.\n", "1:34"),
  )
  with_tool(() => {
    for command in ["check -", "mirror -", "print -", "mirror - -o old", "print - -o old"] {
      expect run_command(command, input: input) == CommandResult {
        exit_code: 1,
        stderr: "-:{place}: error: a number runs into this distance; put the whole number inside "
          + "the mark, or part them with a word or a comma and a space\n",
      }
    }

    expect read_file("old") == "old"
  })
}

test "a number may be set apart from a distance, or come before one that's kept" with scenarios {
  input = """
    \{width rail = 72 in}
    2. \{3 in from the fixed left end of the rail}, drill hole 2, \{71 5/8 in from the fixed left end of the rail}.
    Fit block 4 \{3 in from the left end of the rail} and block 5 \{1 in from the fixed top edge of the rail}.

    """
  output = """
    \{width rail = 72 in}
    2. \{69 in from the fixed left end of the rail}, drill hole 2, \{3/8 in from the fixed left end of the rail}.
    Fit block 4 \{3 in from the right end of the rail} and block 5 \{1 in from the fixed top edge of the rail}.

    """
  with_tool(() => {
    expect run_command("mirror -", input: input) == CommandResult { stdout: output }
  })
}

test "feet before a recalculated distance are refused" with scenarios {
  (feet, place) = each(("Drill 5 ft ", "2:12"), ("Drill at 5'-\n", "3:1"))
  input = "\{width rail = 72 in}\n{feet}\{3 in from the fixed left end of the rail}.\n"
  with_tool(() => {
    for command in ["check -", "mirror -", "print -"] {
      expect run_command(command, input: input) == CommandResult {
        exit_code: 1,
        stderr: "-:{place}: error: a number runs into this distance; put the whole number inside "
          + "the mark, or part them with a word or a comma and a space\n",
      }
    }
  })
}

test "feet may have no number, be set apart, or come before a kept distance" with scenarios {
  input = """
    \{width rail = 72 in}
    Screw on the feet \{3 in from the fixed left end of the rail}.
    Run a cord of 5 ft, \{12 3/8 in from the fixed left end of the rail}.
    Drill 5 ft \{3 in from the left end of the rail}.

    """
  output = """
    \{width rail = 72 in}
    Screw on the feet \{69 in from the fixed left end of the rail}.
    Run a cord of 5 ft, \{59 5/8 in from the fixed left end of the rail}.
    Drill 5 ft \{3 in from the right end of the rail}.

    """
  with_tool(() => {
    expect run_command("mirror -", input: input) == CommandResult { stdout: output }
  })
}
