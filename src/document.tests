import server/scenarios { CommandResult, run_command }
import ./helpers { reasons_for }
import ./main { with_tool }
import ./words

table Fragment    | text: Str {
  word            | "é left"
  line_feed       | "\n"
  carriage_return | "\r"
  byte_order_mark | "\u{feff}"
  open            | `{`
  close           | `}`
  bare            | "Right"
  direction       | `{Left}`
  distance        | `{1 1/2 in from the fixed left edge of the rail}`
  metric_distance | `{0.05 cm from the sofa RIGHTMOST end of the top of the é}`
  level_distance  | `{3 1/3 mm from the Top side of the rail}`
  sofa_side       | `{fixed sofa Left-hand}`
  unhanded        | `{dOwn}`
  fixed           | `{fixed Right angle}`
  part            | `{part LA-100 é}`
  facing          | `{facing upturned back}`
  pair            | `{pair left arm | right arm}`
  width           | `{width front rail = 1841.5 mm}`
}

test "whatever is read is written back byte for byte" (fragments: List<Fragment>) {
  text = fragments.map(fragment => fragment.text).join("")
  pieces = read(text) catch _ {
    expect fragments.has(:open) or fragments.has(:close)
    return
  }

  expect write(pieces) == text
}

test "a character's place is the one that reading gives its piece" (fragments: List<Fragment>) {
  text = fragments.map(fragment => fragment.text).join("")
  pieces = read(text) catch _ { return }
  starts = List.filled_by(pieces.size, at => write(pieces[..at]).char_count())
  expect places_of(text, starts) == pieces.map(piece => piece.place)
}

test "only the byte-order mark that starts the text takes no column" {
  places = places_of("\u{feff}\u{feff}é\n\u{feff}a", [0, 1, 2, 2, 3, 4, 5])
  expect places.map(place => "{place.line}:{place.column}")
    == ["1:1", "1:1", "1:2", "1:2", "1:3", "2:1", "2:2"]
}

test "doubled braces aren't a mark" {
  expect read(`{{left}}`).map(piece => piece.content) == [:brace('{'), :prose("left"), :brace('}')]
}

test "each line's mistake is reported where it is" {
  expect reasons_for("é \{left\nright}\n\{a \{left}\n\{left} \{lfet}") == [
    `1:3: this mark isn't closed on its line; write {{ for a brace`,
    `2:6: this } closes no mark; write }} for a brace`,
    `3:1: this mark isn't closed on its line; write {{ for a brace`,
    `4:8: {lfet}: this isn't a direction or any other mark that I know`,
  ]
}

test "a spelling that couldn't be restored is refused, with the one to use" {
  expect reasons_for(each(`{lEft}`, `{ left }`)) == [`1:1: write this as {left}`]
  expect reasons_for(each(`{counter-clockwise}`, `{anti clock-wise}`, `{anticlockwise}`))
    == [`1:1: write this as {counterclockwise}`]
  expect reasons_for(`{Clock-Wise}`) == [`1:1: write this as {Clockwise}`]
  expect reasons_for(`{1-6/8 in from the left edge of the rail}`)
    == [`1:1: write this as {1 3/4 in from the left edge of the rail}`]
}

test "a fixed side of the sofa is never taken for plain words, however it's typed" {
  sofa = each("s", "S") + each("o", "O") + each("f", "F") + each("a", "A")
  gap = each(" ", "\u{a0}", "\u{202f}", " \u{a0}")
  (left, right) = each(words.sides)
  for side in [left, right.upper_ascii()] {
    typed = "\{fixed {sofa}{gap}{side}}"
    proper = "\{fixed sofa {side}}"
    expect reasons_for("\{facing front}\n{typed}")
      == if typed == proper { [] } else { ["2:1: write this as {proper}"] }
  }
}

test "fixed words about the sofa stay plain unless they're just one of its sides" {
  plain =
    each("sofa", "Sofa") + each("", " left corner", "\u{a0}left corner", " top", " LH", "s left")
  expect read("\{fixed {plain}}").map(piece => piece.content) == [:mark(:fixed(plain))]
}

test "a fixed side of the sofa with a capital is refused, with its spelling" with scenarios {
  with_tool(() => {
    expect run_command("print -", input: "\{facing back}\n\{fixed Sofa left} takes the label.\n")
      == CommandResult { exit_code: 1, stderr: "-:2:1: error: write this as \{fixed sofa left}\n" }
  })
}

test "a byte-order mark isn't a column" with scenarios {
  stdout = """
    -:1:1: warning: unmarked direction "left"
    -:1:11: warning: unmarked direction "right"
    -:2:1: warning: unmarked direction "left"

    """
  with_tool(() => {
    expect run_command("check -", input: "\u{feff}left arm, right arm\nleft leg\n")
      == CommandResult { exit_code: 1, stdout }
  })
}

test "a byte-order mark changes no message, and is kept in the output" with scenarios {
  input = each("", "é ", `{up} `, "\n", "\n\u{feff}") + each(
    "left",
    `LA {pair LA | RA}`,
    `{lfet}`,
    `a{cw}`,
    `{sofa left}`,
    `{pair a | a}`,
    `{part a}`,
    `2 {1 in from the fixed left end of the a} {width a = 3 in}`,
  )
  with_tool(() => {
    plain = run_command("mirror -", input: input)
    expect not plain.stderr.is_empty()

    stdout: Text = if plain.exit_code == 0 { "\u{feff}{plain.stdout}" } else { "" }
    expect run_command("mirror -", input: "\u{feff}{input}") == CommandResult { ..plain, stdout }
  })
}
