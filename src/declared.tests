import ./helpers { reasons_for }

test "a later declaration leaves the earlier ones as they were" {
  known = parts(
    document.read(`{pair a | b} {width b = 1 in} {width A = 2 in} {pair c | d} {width c = 3 in}`)
  )
  names = ["a", "b", "A", "c", "d", "e"]
  expect names.map(name => known.opposite(name)) == ["b", "a", "A", "d", "c", "e"]
  expect names.map(name => known.width(name)?.text() else "none")
    == ["1 in", "1 in", "2 in", "3 in", "3 in", "none"]
}

test "each contradiction is reported on the line that makes it" {
  text = [
    `{pair a | b} {width a = 1 in} {width c = 2 in} {width d = 3 in}`,
    `{pair e | e}`,
    `{pair c | b}`,
    `{pair c | d}`,
    `{width b = 1 mm}`,
  ].join("\n")
  expect reasons_for(text) == [
    `2:1: "e" can't be paired with itself`,
    `3:1: "b" is already paired with "a"`,
    `4:1: "c" and "d" can't be a pair, since their widths differ`,
    `5:1: "b" is already known to be 1 in wide`,
  ]
}

test "the hand may be declared anywhere and repeated, but not contradicted" {
  side = each(Side.all)
  (same, other) = ("\{hand {side.name}}", "\{hand {side.opposite().name}}")
  expect hand(document.read("Go.")) is none
  expect hand(document.read("Go. {same}\n{same}")) == side
  expect hand(document.read("{same}\n{other}\n{same}")) fails Refused { reasons: [reason] }
    and reason.place.line == 2
    and reason.message.contains("already written for the {side.name} hand")
}
