import ./helpers { reasons_for }

test "a passage's marks may have blanks beside them, and the hand may come later" {
  blank = each("", " \t", "\r", "\u{a0}", "\u{feff}")
  passage = "{blank}\{only {each("left", "right")}}{blank}\n{each("", "Go.\n")}{blank}\{end only}"
  expect reasons_for("{passage}\n\{hand left}\n{passage}") == []
}

test "a mark that opens or closes a passage may not share its line" {
  other = each("x", `{{`, `{up}`, `{fixed -}`)
  message = "put this mark on a line of its own"
  expect reasons_for("\{hand left}\n\{only left} {other}\n\{end only}{other}")
    == ["2:1: {message}", "3:1: {message}"]
  expect reasons_for("\{hand left}\{only left}\nx \{end only}")
    == ["1:12: {message}", "2:3: {message}"]
  expect reasons_for("\{hand left}\n\{only left}\{end only}")
    == ["2:1: {message}", "2:12: {message}"]
}

test "a passage needs a hand, and has to be closed before the next one and the end" {
  (open, close) = ("\{only {each("left", "right")}}\n", " \{end only}\n")
  hand = `{hand left}`
  expect reasons_for(open + close)
    == [`1:1: a passage needs the file's own hand; declare {hand left} or {hand right}`]
  expect reasons_for(open + open + close + hand)
    == [`2:1: this passage is inside another; close that one first with {end only}`]
  expect reasons_for("{hand}\n" + open + close + open)
    == [`4:1: this passage is never closed; put {end only} after its last line`]

  stray = `this closes no passage; remove it, or open one with {only left} or {only right}`
  expect reasons_for(open + close + close + hand) == ["3:2: {stray}"]
  expect reasons_for(close) == ["1:2: {stray}"]
}

test "nothing is declared inside a passage, even if it's a repeat" {
  declaration = each(`{hand left}`, `{pair a | b}`, `{width a = 1 in}`)
  expect reasons_for("\{hand left}{declaration}\n\{only right}\nGo {declaration}\n\{end only}")
    == ["3:4: a declaration holds for both hands; move this one out of the passage"]
}

test "a passage may change the facing, but has to end with the one that it began with" {
  (before, inside, last) = (each(View.all), each(View.all), each(View.all))
  passage = "\{only {each("left", "right")}}\n"
    + "\{facing {inside.label}} \{facing {last.label}}\n\{end only}\n"
  text = "\{hand left} \{facing front} \{facing {before.label}}\n{passage}\{only left}\n\{end only}"
  message = "a passage has to end with the facing that it began with; "
    + "put \{facing {before.label}} before this line"
  expect reasons_for(text) == if last == before { [] } else { ["4:1: {message}"] }
}

test "a passage can't have the first facing, or a side of the sofa before it" {
  (open, close) = ("\{hand left}\n\{only {each("left", "right")}}\n", "\n\{end only}\n")
  expect reasons_for(open + `{facing front}` + close + `{facing front}`)
    == ["3:1: a passage can't have the first facing; say what the worker faces before it opens"]
  expect reasons_for(open + `{sofa left}` + close) is [reason]
    and reason.starts_with("3:1: say what")
}
