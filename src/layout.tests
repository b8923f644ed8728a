import ./helpers { either_hand, line_for }

test "a look back skips unprinted lines and the other hand's, but not a printed declaration" {
  sheets = each(either_hand)
  pieces = document.read("a\{hand left}\n \{hand left}\u{a0}\n{line_for(sheets, "b")}c")
  for hand in Side.all {
    earlier = LookBack { earlier: pieces, hand, unprinted_lines: unprinted_lines(pieces) }
    passage = if hand.name == sheets.name { "b\n" } else { "" }
    expect earlier.map(piece => document.write([piece])).join("") == "c{passage}\n\{hand left}a"
  }
}
