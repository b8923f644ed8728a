import server/scenarios { CommandResult, run_command, write_file }
import ./helpers { reasons_for }
import ./main { with_tool }

test "a passage's marks may have blanks beside them, and the hand may come later" {
  blank = each("", " \t", "\r", "\u{a0}", "\u{feff}")
  passage = "{blank}\{only {each("left", "right")}}{blank}\n{each("", "Go.\n")}{blank}\{end only}"
  expect reasons_for("{passage}\n\{hand left}\n{passage}") == []
}

test "a mark that opens or closes a passage may not share its line" {
  other = each("x", `{{`, `{up}`, `{fixed -}`)
  message = "put this mark on a line of its own"
  expect reasons_for("\{hand left}\n\{only left} {other}\n\{end only}{other}")
    == ["2:1: {message}", "3:1: {message}"]
  expect reasons_for("\{hand left}\{only left}\nx \{end only}")
    == ["1:12: {message}", "2:3: {message}"]
  expect reasons_for("\{hand left}\n\{only left}\{end only}")
    == ["2:1: {message}", "2:12: {message}"]
}

test "a passage needs a hand, and has to be closed before the next one and the end" {
  (open, close) = ("\{only {each("left", "right")}}\n", " \{end only}\n")
  hand = `{hand left}`
  expect reasons_for(open + close)
    == [`1:1: a passage needs the file's own hand; declare {hand left} or {hand right}`]
  expect reasons_for(open + open + close + hand)
    == [`2:1: this passage is inside another; close that one first with {end only}`]
  expect reasons_for("{hand}\n" + open + close + open)
    == [`4:1: this passage is never closed; put {end only} after its last line`]

  stray = `this closes no passage; remove it, or open one with {only left} or {only right}`
  expect reasons_for(open + close + close + hand) == ["3:2: {stray}"]
  expect reasons_for(close) == ["1:2: {stray}"]
}

test "nothing is declared inside a passage, even if it's a repeat" {
  declaration = each(`{hand left}`, `{pair a | b}`, `{width a = 1 in}`)
  expect reasons_for("\{hand left}{declaration}\n\{only right}\nGo {declaration}\n\{end only}")
    == ["3:4: a declaration holds for both hands; move this one out of the passage"]
}

test "a passage may change the facing, but has to end with the one that it began with" {
  (before, inside, last) = (each(View.all), each(View.all), each(View.all))
  passage = "\{only {each("left", "right")}}\n"
    + "\{facing {inside.label}} \{facing {last.label}}\n\{end only}\n"
  text = "\{hand left} \{facing front} \{facing {before.label}}\n{passage}\{only left}\n\{end only}"
  message = "a passage has to end with the facing that it began with; "
    + "put \{facing {before.label}} before this line"
  expect reasons_for(text) == if last == before { [] } else { ["4:1: {message}"] }
}

test "a passage can't have the first facing, or a side of the sofa before it" {
  (open, close) = ("\{hand left}\n\{only {each("left", "right")}}\n", "\n\{end only}\n")
  expect reasons_for(open + `{facing front}` + close + `{facing front}`)
    == ["3:1: a passage can't have the first facing; say what the worker faces before it opens"]
  expect reasons_for(open + `{sofa left}` + close) is [reason]
    and reason.starts_with("3:1: say what")
}

test "each hand gets its own passages and step numbers" with scenarios {
  input = """
    \{hand left}
    \{pair LA-100 | RA-100}
    \{width rail = 72 in}
    \{facing front}
    \{step arm}. Stand arm \{part LA-100} at your \{left}.
    \{only right}
    \{step}. Fit the power supply inside RA-100, with its cord to the left.
    \{step hook}. Bolt the hook \{2 3/8 in from the fixed left end of the rail}.
    \{end only}
    \{only left}
    \{step hook}. Bolt the pin at the \{right} end.
    \{end only}
    \{step glue}. Glue a block \{12 3/8 in from the fixed left end of the rail}.
    \{step}. Check steps \{see arm}, \{see hook} and \{see glue}.

    """
  left = """
    Face the front of the frame.
    1. Stand arm LA-100 at your left.
    2. Bolt the pin at the right end.
    3. Glue a block 12 3/8 in from the left end of the rail.
    4. Check steps 1, 2 and 3.

    """
  right = """
    Face the front of the frame.
    1. Stand arm RA-100 at your right.
    2. Fit the power supply inside RA-100, with its cord to the left.
    3. Bolt the hook 2 3/8 in from the left end of the rail.
    4. Glue a block 59 5/8 in from the left end of the rail.
    5. Check steps 1, 3 and 4.

    """
  mirrored = input
    .replace(`{hand left}`, `{hand right}`)
    .replace(`{part LA-100} at your {left}`, `{part RA-100} at your {right}`)
    .replace("12 3/8 in", "59 5/8 in")
  with_tool(() => {
    write_file("sofa.txt", input)
    expect run_command("print sofa.txt") == CommandResult { stdout: left }
    expect run_command("print sofa.txt --hand right") == CommandResult { stdout: right }
    expect run_command("mirror sofa.txt") == CommandResult { stdout: mirrored }
    expect run_command("check sofa.txt") == CommandResult {}
  })
}

test "a passage for the other hand is printed for its own facing" with scenarios {
  input = """
    \{hand right}
    \{facing front}
    \{step}. Leave the screws loose until step \{see last}.
      \{only left}

    \{facing upturned}
    \{step}. Staple the label on the \{sofa left}.
    \{facing front}
      \{end only}
    \{step last}. Tighten the \{sofa right} screw \{fixed clockwise}, then the left one.

    """
  stdout = """
    Face the front of the frame.
    1. Leave the screws loose until step 3.

    Face the front of the upturned frame.
    2. Staple the label on the right.
    Face the front of the frame.
    3. Tighten the left screw clockwise, then the left one.

    """
  with_tool(() => {
    expect run_command("print - --hand left", input: input)
      == CommandResult { stdout, stderr: "-:10:73: warning: unmarked direction \"left\"\n" }
  })
}
