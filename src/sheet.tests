import ./words { Capitals }

fn printed(marked: Str) -> Text { text(instructions.read(marked)) }

test "only the sofa's sides depend on what the worker faces, and only unfixed ones on the hand" {
  (facing, original, mirrored) = each(
    ("front", "left Left left cw", "right Right left ccw"),
    ("back", "left Right right cw", "right Left right ccw"),
    ("upturned", "left Right right cw", "right Left right ccw"),
    ("upturned back", "left Left left cw", "right Right left ccw"),
  )
  marked = "\{facing {facing}}\n" + `{left} {sofa Left} {fixed sofa left} {cw}`
  expect printed(marked).lines()[1] == original
  expect printed(instructions.read(marked).mirrored_text()).lines()[1] == mirrored
}

test "each word for a side of the sofa is printed as the hand that it's on" {
  (left, right) = each(words.sides)
  capitals = each(Capitals.all)
  (one, other) = (capitals.apply(left), capitals.apply(right))
  both = "\n\{sofa {one}} \{sofa {other}}"
  expect printed(`{facing front}` + both).lines()[1] == "{one} {other}"
  expect printed(`{facing back}` + both).lines()[1] == "{other} {one}"
}

test "a facing lasts until the next one, even within a line" {
  expect printed(`{facing front} {sofa left} {facing back} {sofa left}`)
    == "Face the front of the frame. left Face the back of the frame. right"
}

test "declarations leave no blank lines, and other blank lines stay" {
  expect printed("\u{feff}\{pair a | b} \{width a = 1 in}\r\n\r\n\{part a}\{pair c | d} \{\{x}}\n")
    == "\u{feff}\r\na \{x}\n"
}

test "a line of declarations leaves nothing behind, even if it ends in a no-break space" {
  expect printed("\{pair a | b} \u{a0}\nGo.") == "Go."
}
