import server/scenarios { CommandResult, run_command }
import ./helpers { Capitals, mirrored }
import ./main { with_tool }
import ./words

test "only the marks change" {
  expect mirrored("") == ""
  expect mirrored("\u{feff}Go \{Left},\r\n\tnot left é \{\{left}} \{fixed left}")
    == "\u{feff}Go \{Right},\r\n\tnot left é \{\{left}} \{fixed left}"
}

test "each direction word becomes its own opposite, unless it's fixed" {
  (left, right) = each(words.opposites)
  capitals = each(Capitals.all)
  (one, other) = (capitals.apply(left), capitals.apply(right))
  expect mirrored("\{{one}} \{{other}}") == "\{{other}} \{{one}}"

  fixed = "\{fixed {one}} \{fixed {other}}"
  expect mirrored(fixed) == fixed
}

test "a turn or a label can't be a side of the sofa, or an edge" {
  (left, right) = each(words.turns + words.labels)
  word = each(left, right)
  marked = each("\{sofa {word}}", "\{1 in from the {word} edge of the a}")
  expect read(`{facing front} {width a = 3 in}` + marked) fails Refused { reasons: [_] }
}

test "a direction that doesn't run left to right never changes" {
  word = each(Capitals.all).apply(each(words.unhanded))
  text = "\{{word}} \{1 in from the {each("", "fixed ")}{word} edge of the a} \{width a = 3 in}"
  expect mirrored(text) == text
}

test "a declaration may come after its use" {
  declarations = ` {width RA = 9 in} {pair LA | RA}`
  expect mirrored(`{part LA} {1/2 in from the fixed left edge of the LA}` + declarations)
    == `{part RA} {8 1/2 in from the fixed left edge of the RA}` + declarations
}

test "every mark that can't be mirrored is reported" {
  expect read("\{part leg}\nDrill \{1/2 in from the fixed left end of the slat}") fails Refused {
    reasons: [
      Remark { place: document.Place { line: 1, column: 1 }, .. },
      Remark { place: document.Place { line: 2, column: 7 }, .. },
    ],
  }

  expect read(`{width a = 1 in} {width a = 2 in} {pair a | a}`) fails Refused { reasons: [_, _] }
}

test "a distance that doesn't fit its part is refused, with the part's width" {
  (distance, message) = each(
    ("3 in", `"a" is only 2 in wide`),
    ("1 mm", `"a" is 2 in wide, so give this distance in the same unit`),
  )
  expect read("\{{distance} from the left end of the a} \{width a = 2 in}") fails Refused {
    reasons: [reason],
  } and reason.message == message
}

test "a side of the sofa is refused until the worker's facing is known" {
  side = each(`{sofa left}`, `{fixed sofa left}`, `{1 in from the sofa left end of the a}`)
  expect read(side + `{facing back} {width a = 2 in}`) fails Refused { reasons: [_] }
  _ = read(`{facing back} {width a = 2 in}` + side)
}

test "a passage is copied unchanged, and its marks are checked, whichever hand it's for" {
  start = "\{pair a | b} \{width a = 3 in} \{facing back}\n\{only {each("left", "right")}}\n"
  marks = `{left} {sofa left} {cw} {part a} {1 in from the fixed left end of the a}`
  shared = "{start}{marks}\n\{end only}\n"
  expect mirrored(shared + `{hand left} {part a}`) == shared + `{hand right} {part b}`

  wrong = each(`{part c}`, `{1 in from the top end of the c}`, `{4 in from the left end of the a}`)
  expect read("{start}{wrong}\n\{end only}\n\{hand left}") fails Refused { reasons: [reason] }
    and reason.place.line == 3
}

// The model builds a sofa in sixteenths of an inch, reflects the sofa, and describes each of the
// two.
type Step =
  | drill(position: u16, is_from_left: Bool, is_edge_fixed: Bool)
  | reach(is_left: Bool)
  | fit_arm(is_left: Bool)
  | tighten
  | walk_around

fn inches(sixteenths: Int) -> Text {
  whole = sixteenths / 16
  rest = sixteenths % 16
  proper = "{rest / rest.gcd(16)}/{16 / rest.gcd(16)}"
  if rest == 0 { "{whole} in" } else if whole == 0 { "{proper} in" } else { "{whole} {proper} in" }
}

fn hand(is_left: Bool) -> Str {
  if is_left { "left" } else { "right" }
}

fn describe(step: Step, width: Int, is_reflected: Bool) -> Text {
  match step {
    :drill(position, is_from_left, is_edge_fixed) => {
      designed = Int(position) % (width + 1)
      hole = if is_reflected { width - designed } else { designed }
      uses_left = if is_edge_fixed { is_from_left } else { is_from_left != is_reflected }
      tape = inches(if uses_left { hole } else { width - hole })
      fixed = if is_edge_fixed { "fixed " } else { "" }
      "Drill \{{tape} from the {fixed}{hand(uses_left)} end of the rail}."
    }
    :reach(is_left) => "Reach to the \{sofa {hand(is_left != is_reflected)}}."
    :fit_arm(is_left) => "Fit the \{part {hand(is_left != is_reflected)} arm}."
    :tighten => `Turn it {fixed clockwise} until no play is left.`
    :walk_around => `{facing back}`
  }
}

fn sheet(steps: [Step], width: Int, is_reflected: Bool) -> Text {
  "\{pair left arm | right arm} \{width rail = {inches(width)}} \{facing front}\n"
    + steps.map(step => describe(step, width, is_reflected)).join("\n")
}

test "the mirrored instructions describe the reflected sofa" (steps: List<Step>, width: u16) {
  original = sheet(steps, width, false)
  reflected = sheet(steps, width, true)
  expect mirrored(original) == reflected
  expect mirrored(reflected) == original
}

test "LSF and RSF flip as LAF and RAF do" with scenarios {
  fixed = `{fixed RSF} carton, {fixed L/H} thread` + "\n"
  with_tool(() => {
    expect run_command("mirror -", input: `{LSF} sofa, {rsf} chaise, {Lsf} label, ` + fixed)
      == CommandResult { stdout: `{RSF} sofa, {lsf} chaise, {Rsf} label, ` + fixed }
  })
}
