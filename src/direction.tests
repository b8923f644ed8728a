import ./words

test "the tests' lists of words leave none out" {
  expect Opposites.all.size == words.opposites.size
  expect unhanded_words.size == words.unhanded.size
}

test "every word reads back as itself, so no two rows share one" {
  word = Word { opposites: each(Opposites.all), side: each(Side.all), casing: each(Casing.all) }
  expect parse(word.text()) == Direction { heading: :worker(word), is_fixed: false }
}

test "a direction keeps its capitals and its frame of reference" {
  text = each("left", "Right", "CLOCKWISE", "Left-hand", "LAF", "Up", "fixed cw", "fixed sofa left")
  expect parse(text)?.text() == text
}

test "a near miss isn't read as a direction" {
  expect parse(each("", "bright", "left ", "fixed")) is none
}

test "only a side can be the sofa's" {
  expect parse(each("sofa clockwise", "sofa LAF", "sofa top")) is none
}

test "the sofa's left is on the worker's right from the back, and when it's upturned" {
  expect View.front.hand_for(:left) == :left
  expect View.back.hand_for(:left) == :right
  expect View.upturned.hand_for(:left) == :right
  expect View.upturned_back.hand_for(:left) == :left
}
