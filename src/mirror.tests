fn workshop() -> Parts {
  var known = Parts()
  known.add_pair("LA-100", "RA-100")
  for (name, width) in [("rail", "72 1/2 in"), ("LA-100", "9 in"), ("plate", "0.3 cm")] {
    known.add_width(name, length.parse(width) else panic("not a length"))
  }

  known
}

fn mirrored_mark(body: Str) -> Mark { of_mark(mark.parse(body), workshop()) }

test "sides, turns, parts, hands and distances each mirror to their opposite, and back" {
  (one, other) = each(
    ("left", "right"),
    ("sofa Leftmost", "sofa Rightmost"),
    ("CLOCKWISE", "COUNTERCLOCKWISE"),
    ("part LA-100", "part RA-100"),
    ("hand left", "hand right"),
    ("12 3/8 in from the left end of the rail", "12 3/8 in from the right end of the rail"),
    ("2 in from the sofa left edge of the LA-100", "2 in from the sofa right edge of the RA-100"),
    ("2 in from the fixed left edge of the LA-100", "7 in from the fixed left edge of the RA-100"),
    (
      "600 mm from the fixed top edge of the LA-100",
      "600 mm from the fixed top edge of the RA-100",
    ),
  )
  expect mirrored_mark(one) == mark.parse(other)
  expect mirrored_mark(other) == mark.parse(one)
}

test "a distance from a fixed edge is recalculated exactly" {
  (before, after, part) = each(
    ("12 3/8 in", "60 1/8 in", "rail"),
    ("1/3 in", "72 1/6 in", "rail"),
    ("36 1/4 in", "36 1/4 in", "rail"),
    ("0 in", "72 1/2 in", "rail"),
    ("72 1/2 in", "0 in", "rail"),
    ("0.1 cm", "0.2 cm", "plate"),
  )
  origin = "from the fixed {each("left", "right", "sofa left")} edge of the {part}"
  expect mirrored_mark("{before} {origin}").text() == "\{{after} {origin}}"
}

test "fixed and unhanded directions, facings, pairs and widths never change" {
  body =
    each("fixed clockwise", "fixed sofa left", "up", "facing back", "pair a | b", "width a = 1 in")
  expect mirrored_mark(body) == mark.parse(body)
}

test "a mark that has no mirror image is refused" {
  edge = each("fixed left", "left")
  expect mirrored_mark("part rail") fails :unpaired("rail")
  expect mirrored_mark("1/2 in from the {edge} edge of the slat") fails :no_width("slat")
  expect mirrored_mark("5 mm from the {edge} edge of the rail") fails :other_unit("rail", _)
  expect mirrored_mark("72 33/64 in from the {edge} edge of the rail") fails :off_the_part(
    "rail",
    _,
  )
}
