test "each kind of mark is written as it was read" {
  body = each(
    "left",
    "Up",
    "sofa Right",
    "fixed sofa left",
    "fixed Left-Hand thread",
    "part left arm",
    "facing upturned back",
    "pair LA-100 | RA-100",
    "width front rail = 72 1/2 in",
    "hand left",
    "only right",
    "end only",
    "step",
    "step left arm",
    "see 2",
    "3 1/2 in from the fixed sofa left end of the top of the arm",
    "0.5 mm from the front edge of the seat",
  )
  expect parse(body).text() == "\{{body}}"
}

test "a distance is taken apart" {
  :distance(distance) =
    parse("3 1/2 in from the fixed left end of the front rail") else panic("not a distance")
  expect distance.length == length.parse("7/2 in")
  expect distance.edge == direction.parse("fixed left")
  expect distance.noun == :end
  expect distance.part == "front rail"
}

test "a malformed mark says what's wrong" {
  expect parse(each("", "lfet", "fixed", "part", "sofa clockwise", "unclockwise")) fails :unknown
  expect parse("facing north") fails :facing
  expect parse("pair LA-100") fails :pair
  expect parse(each("pair a |", "pair a | b | c", "width = 3 in")) fails :name
  expect parse(each("hand", "hand Left", "hand both", "hand left arm")) fails :hand
  expect parse(each("only", "only LEFT", "only front", "end", "end only left")) fails :passage
  expect parse(each("see", "see a = b", "step a | b", "step \u{a0}")) fails :step_name
  expect parse("width rail") fails :width
  expect parse(each("width rail = 3", "1/0 in from the left edge of the rail")) fails :length
  expect parse(
    each("3 in", "3 in from the left edge", "3 in from the left of the rail")
  ) fails :distance
  expect parse(
    "3 in from the {each("clockwise edge", "far edge", "left corner")} of the rail"
  ) fails :distance
}
