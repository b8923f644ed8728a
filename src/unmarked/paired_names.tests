import server/scenarios { CommandResult, run_command, write_file }
import ../document
import ../helpers { Capitals, breaks, either_hand, line_for, listed, with_capitals }
import ../instructions
import ../main { with_tool }
import ../sheet
import ../words

test "a paired part that isn't marked is listed" {
  expect listed("\{pair A-1 | B 22}\nA-1, left, B 22 \{part A-1} A-10 XA-1 A-é") == [
    `2:1 unmarked handed part "A-1"`,
    `2:6 unmarked direction "left"`,
    `2:12 unmarked handed part "B 22"`,
  ]
}

test "a name's spaces and hyphens don't matter, unless it starts with one" {
  expect listed("\{pair LA-100 | -1}\nLA100, LA 100, 1, -1, - 1, LA-1000") == [
    `2:1 unmarked handed part "LA100"`,
    `2:8 unmarked handed part "LA 100"`,
    `2:19 unmarked handed part "-1"`,
  ]
}

test "a paired part's name that's wrapped at the end of a line is listed" {
  expect listed("\{pair inner arm | outer arm}\nFit the inner\narm.")
    == [`2:9 unmarked handed part "inner arm"`]
}

test "a name with two letters is listed in any capitals, and any other in its own" {
  (name, letters) =
    each(("Arm", 3), ("LA-1", 2), ("a b", 2), ("Äb", 2), ("A", 1), ("a1", 1), ("1-B", 1), ("12", 0))
  written = with_capitals(name, each(0..2.pow(name.char_count())))
  place = each(
    " 1 in from the top edge of the {written} cleat",
    "\{1 in from the top edge of the {written} cleat}",
  )
  found = listed("\{pair {name} | other} \{width {written} cleat = 2 in}\n{place}")
  is_listed = letters >= 2 or written == name
  expect found == if is_listed { ["2:32 unmarked handed part \"{written}\""] } else { [] }
}

test "where names overlap or differ only in capitals, the longest is listed once" {
  pairs = `{pair A | b} {pair a1 | B1} {pair a post | A POST} {pair Arm | arm post}`
  (written, name) = each(
    ("A", "A"),
    ("A posts", "A"),
    ("A Post", "A Post"),
    ("a1", "a1"),
    ("ARM", "ARM"),
    ("Arm post", "Arm post"),
  )
  expect listed("{pairs}\n{written}, a, A1, B, b1") == ["2:1 unmarked handed part \"{name}\""]
}

test "only the capitals of A to Z are passed over, and only in what's listed" {
  pair = `{pair Äb | inner arm} `
  expect listed(pair + "äb, Inner arms") == []
  expect instructions.read(pair + `{part Inner arm}`) fails document.Refused { reasons: [_] }
}

test "a paired part is listed in other capitals, unless it has only one letter" with scenarios {
  input = """
    \{pair inner arm | outer arm}
    \{pair A1 | A2}
    \{pair LA-100 | RA-100}
    Inner arm first, then the OUTER
    ARM and la-100.
    Use a 1/4 in bit and a2 screws on A2 and both inner arms.

    """
  stdout = """
    sofa.txt:4:1: warning: unmarked handed part "Inner arm"
    sofa.txt:4:27: warning: unmarked handed part "OUTER ARM"
    sofa.txt:5:9: warning: unmarked handed part "la-100"
    sofa.txt:6:35: warning: unmarked handed part "A2"

    """
  with_tool(() => {
    write_file("sofa.txt", input)
    expect run_command("check sofa.txt") == CommandResult { exit_code: 1, stdout }
  })
}

// A piece of a part's name, as it's declared and as a writer may mark it.
table Segment | text: Str   | marked: Str        | flips: Bool {
  left        | "left"      | `{left}`           | true
  right       | "right"     | `{right}`          | true
  label       | "LH"        | `{LH}`             | true
  sofa_side   | "Left-hand" | `{sofa Left-hand}` | true
  front       | "front"     | `{front}`          | false
  word        | "bé"        | "bé"               | false
  number      | "100"       | "100"              | false
}

type Segments = List<Segment> where it.size <= 4

// It reads the other hand's sheet to see whether that has the partner.
fn expect_partner_or_listing(segments: [Segment], gap: Str, ending: Str) {
  if not segments.any(segment => segment.flips) { return }

  name = segments.map(segment => segment.text).join(gap)
  step = "\{facing front}\nFit {segments.map(segment => segment.marked).join(gap)}."
  other_sheet = sheet.text(instructions.read(step).mirrored())
  flipped = other_sheet.cut_text("Fit ").1?.strip_suffix(".") else panic("the step is missing")
  partner = flipped + ending
  expect listed("{step}\{pair {name} | {partner}}")
    == if flipped == partner { [] } else { ["2:5 unmarked handed part \"{name}\""] }
}

test "a name with marked directions is listed just when the other sheet lacks its partner" {
  expect_partner_or_listing([each(Segment.all), each(Segment.all)], each(" ", "-"), each("", "2"))
}

test "a name of many words and marks is listed just when the other sheet lacks its partner" (
  segments: Segments,
) {
  expect_partner_or_listing(segments, each(" ", "/"), each("", " 2"))
}

test "any word that flips may spell a name, even one that's declared with spaces in that word" {
  (left, right) = each(words.opposites)
  word = each(left, right)
  name = each(word, word.char_list().map(c => "{c}").join(" ").upper_ascii())
  expect listed("\{pair {name} 1 | other}\n\{{word}} 1")
    == ["2:1 unmarked handed part \"{word} 1\""]
}

const marked_pairs = `{hand left} {pair LH-100 | RH-200} {pair left arm | right arm}`

test "a name with a marked direction is found and compared in any capitals, however it's broken" {
  gap = each(breaks + ["", "\n\{pair a | b}\n", "\n{line_for(each(either_hand), "x")}"])
  capitals = each(Capitals.all)
  expect listed("{marked_pairs}\n\{{capitals.apply("left")}}{gap}ARM") == []

  label = capitals.apply("lh")
  quoted = if gap.contains(`{`) {
    "{label} 100"
  } else {
    "{label}{gap}100".words().list().join(" ")
  }

  expect listed("{marked_pairs}\né \{{label}}{gap}100") == ["2:3 unmarked handed part \"{quoted}\""]
}

test "a name isn't listed for a mark that doesn't flip, or inside a longer word" {
  passage = line_for(each(either_hand), `{LH}-100 {LH}-`)
  text = each(`{fixed LH}-100`, `x{LH}-100`, `{LH}-1000`, `{LH}.100`, `{top} A`, "{passage}100")
  expect listed("{marked_pairs} \{pair top A | top B}\n{text}") == []
}

test "the longest name decides whether a flip gives the partner" {
  pairs = `{pair left arm | right arm} {pair left arm 2 | right arm 3} `
    + `{pair left leg | right foot} {pair left leg 2 | right leg 2}`
  expect listed(pairs + "\n\{left} arm, \{left} arm 2\n\{left} leg, \{left} leg 2")
    == [`2:13 unmarked handed part "left arm 2"`, `3:1 unmarked handed part "left leg"`]
}

test "a flip doesn't give the partner if it may be read as another part" {
  expect listed("\{pair LH-1 | RH 1} \{pair RH-1 | Z}\n\{LH}-1")
    == [`2:1 unmarked handed part "LH-1"`]
  expect listed("\{pair left arm | right arm} \{pair Left Arm | Z}\n\{left} arm, \{LEFT} ARM")
    == [`2:13 unmarked handed part "LEFT ARM"`]
}

// What may be at one end of a name, or beside it.
table Edge | text: Str | is_in_words: Bool {
  letter   | "x"       | true
  accented | "É"       | true
  digit    | "2"       | true
  arabic   | "٣"       | true
  hash     | "#"       | false
  bracket  | ")"       | false
  degree   | "°"       | false
}

test "a name is hidden only if one of its ends is in the middle of a word or a number" {
  (before, first, last, after) = (each(Edge.all), each(Edge.all), each(Edge.all), each(Edge.all))
  name = "{first.text} LH {last.text}"
  written = each(name, name.replace("LH", `{LH}`))
  is_hidden = (before.is_in_words and first.is_in_words) or (last.is_in_words and after.is_in_words)
  found = listed("\{pair {name} | other}\n{before.text}{written}{after.text}")
  expect found.filter(remark => not remark.contains("direction"))
    == if is_hidden { [] } else { ["2:2 unmarked handed part \"{name}\""] }
}

test "a mark at a name's end counts as its letters, and a hyphen at its start as a sign" {
  expect listed("\{pair arm LH | -1}\narm \{LH}s, arm \{LH}), A-1")
    == [`2:12 unmarked handed part "arm LH"`, `2:24 unmarked handed part "-1"`]
}

test "a paired name with just its direction marked is listed, unless that's enough" with scenarios {
  input = """
    \{pair LH-100 | RH-200}
    \{pair left arm | right arm}
    \{pair left post 7 | right post 8}
    Fit \{LH}-100 to the \{left} arm.
    \{Left} post 7 takes \{part LH-100} and \{fixed LH}-100.

    """
  stdout = """
    -:4:5: warning: unmarked handed part "LH-100"
    -:5:1: warning: unmarked handed part "Left post 7"

    """
  with_tool(() => {
    expect run_command("check -", input: input) == CommandResult { exit_code: 1, stdout }
    expect run_command("mirror -", input: input).stderr == stdout
  })
}

test "a name that starts or ends with a sign is listed beside a letter" with scenarios {
  input = """
    \{pair #101 | #102}
    \{pair arm (L) | arm (R)}
    Fit Part#101 and P/N#102, but not #1010.
    Fit arm (L)x2, but not forearm (R).

    """
  stdout = """
    -:3:9: warning: unmarked handed part "#101"
    -:3:21: warning: unmarked handed part "#102"
    -:4:5: warning: unmarked handed part "arm (L)"

    """
  with_tool(() => {
    expect run_command("check -", input: input) == CommandResult { exit_code: 1, stdout }
  })
}

test "a name may be spelled with a side of the sofa, or with marks on two lines" with scenarios {
  input = """
    \{pair left post 7 | right post 8}
    \{pair top A | top B}
    \{pair left front leg | leg 2}
    \{facing back}
    Fit \{sofa left} post 7 under \{top} A.
    Then fit the \{left} \{front}
    leg, on the right.

    """
  stdout = """
    -:5:5: warning: unmarked handed part "left post 7"
    -:6:14: warning: unmarked handed part "left front leg"
    -:7:13: warning: unmarked direction "right"

    """
  with_tool(() => {
    expect run_command("check -", input: input) == CommandResult { exit_code: 1, stdout }
  })
}
