import server/scenarios { CommandResult, run_command }
import ./main { with_tool }

test "a misplaced fixed doesn't hide a distance from the mirror" {
  expect parse("fixed 3 in from the left edge of the rail") fails :fixed
  expect parse("fixed 3 turns clockwise") == :fixed("3 turns clockwise")
}

test "a misplaced fixed is refused when the distance has an inch sign" {
  expect parse(`fixed 3" from the left edge of the rail`) fails :fixed
}

test "a misplaced fixed is refused however the distance is written" {
  amount = each("3", "12-3/8", ".5", "½", "1,200", "2 ft 3", "2' 3")
  unit = each(" in", "in", " in.", `"`, "”", " Inches", "mm", " centimetres", " ft")
  origin = each(
    "from the left edge of the rail",
    "from right end of rail",
    "FROM THE LEFT",
    "from the sofa right-hand corner of the LA-100",
    "in from the rail's left side",
  )
  expect parse("fixed {amount}{unit} {origin}") fails :fixed
}

test "fixed words that aren't a length from a side are accepted" {
  words = each(
    "3rd hole from the left",
    "2 screws from the right-hand bin",
    "in from the left",
    "2 in left-hand screw from the kit",
    "3 in from the screw, clockwise",
    "3 in from the upright",
  )
  expect parse("fixed {words}") == :fixed(words)
}

// What may follow "from" in fixed words.
table Clause   | text: Str               | names_side: Bool {
  top          | "the top"               | false
  upright      | "the upright angle"     | false
  square       | "at a right angle"      | false
  squares      | "at RIGHT ANGLES"       | false
  bracket      | "a Right-angle bracket" | false
  unbroken     | "right\u{a0}angle"      | false
  joined       | "right\u{2011}angles"   | false
  left         | "left to right"         | true
  right        | "the right"             | true
  left_angle   | "the left angle"        | true
  outer_angle  | "the rightmost angle"   | true
  angled       | "the right angled end"  | true
  after_comma  | "the right,angle it"    | true
  after_hyphen | "the right - angle it"  | true
  after_dash   | "the right—angle it"    | true
}

test "fixed words are a distance just if they have a number before from, and a side after it" (
  clauses: List<Clause>,
) {
  opening = each("(", `"`, "*", "- ")
  (amount, is_number) =
    each(("", false), ("inches ", false), ("3 in ", true), ("½\u{2033} ", true), ("٣ ", true))
  for size in 0..=min(clauses.size, 3) {
    words = "{opening}{amount}from {clauses[..size].map(clause => "{clause.text}; ").join("")}2 up"
    if is_number and clauses[..size].any(clause => clause.names_side) {
      expect parse("fixed {words}") fails :fixed
    } else {
      expect parse("fixed {words}") == :fixed(words)
    }
  }
}

test "in fixed words, the number may come before a later from" {
  expect parse("fixed (from the top, 3 in from the left)") fails :fixed

  words = "(from left to right, 2 from each box)"
  expect parse("fixed {words}") == :fixed(words)
}

test "a whole distance is refused even if its part is a right angle" {
  expect parse("fixed 3 in from the top edge of the right angle") fails :fixed
}

test "fixed words that only sound like a distance are printed as written" with scenarios {
  input = """
    \{hand left}
    Number the \{left} slats \{fixed (from left to right)}.
    Drill \{fixed 3 in from the top, at a right angle}.

    """
  stdout = """
    Number the right slats (from left to right).
    Drill 3 in from the top, at a right angle.

    """
  with_tool(() => {
    expect run_command("print - --hand right", input: input) == CommandResult { stdout }

    refused =
      run_command("print -", input: `Drill {fixed (3 in from the top, 2 in from the left)}.`)
    expect refused.exit_code == 1 and refused.stdout == ""
    expect refused.stderr.contains("before the edge")
  })
}

test "fixed words from the right are refused, though a dash and an angle follow" with scenarios {
  with_tool(() => {
    refused = run_command("print -", input: "Drill \{fixed 3 in from the right - angle the bit}.\n")
    expect refused.exit_code == 1 and refused.stdout == ""
    expect refused.stderr.contains("before the edge")
  })
}
