import server/scenarios { CommandResult, run_command }
import ./helpers { Capitals, Sheets, breaks, line_for }
import ./layout
import ./main { with_tool }

fn is_refused(text: Str) -> Bool {
  pieces = document.read(text)
  check(pieces, layout.unprinted_lines(pieces)) catch _ { return true }
  false
}

test "a turn whose prefix is left outside the mark is refused" {
  prefix = each(Capitals.all).apply(each("counter", "anti", "contra"))
  gap = each("", "-", " ", " - ", "\u{2011}", "\u{2013}", "\u{ad}", "\u{a0}", "\n", "-\r\n  ")
  expect is_refused("Turn it {prefix}{gap}\{{each("clockwise", "Counterclockwise", "CW")}}.")
}

test "a turn that touches any letter from A to Z is refused" {
  expect is_refused(each(`a{cw}`, `C{CW}`))
}

test "marking a turn's prefix as fixed doesn't hide it" {
  prefix = each(`{fixed counter}-`, `{fixed counter-}`, `{fixed counter-} `, `{fixed anti}`)
  expect is_refused(prefix + `{clockwise}`)
}

test "a turn that's whole, or that never flips, is accepted" {
  expect not is_refused(
    each(
      `{clockwise}`,
      `Turn the {fixed counter} {clockwise}`,
      `Face the counter, {clockwise}`,
      `encounter {clockwise}, half-{clockwise} or 2{cw}`,
      `counter {left} {clockwise}`,
      `counter-{fixed clockwise}`,
      `{fixed counter-clockwise}`,
    )
  )
}

test "a prefix that's wrapped at the end of a line is still part of the turn" {
  expect is_refused("Swing the hook coun-\nter-\{clockwise}.")
}

test "a prefix is part of the turn wherever it's broken, unless it's the end of a longer word" {
  prefix = each("counter", "Anti", "CONTRA")
  at = each(1..=prefix.size)
  broken = prefix[..at] + each(breaks) + prefix[at..]
  expect is_refused("Turn it {broken}{each("", "-", " ")}\{clockwise}")
  expect not is_refused("Turn it en{broken} \{clockwise}")
}

test "a prefix and a turn meet only on a sheet that has both" {
  (one, other) = (each(Sheets.all), each(Sheets.all))
  expect is_refused(line_for(one, "counter-") + line_for(other, `{clockwise}`))
    == (one == other or one == :both or other == :both)
}

test "a prefix is part of the turn across lines that either sheet leaves out" {
  (left, right) = (line_for(:left, "sink it,"), line_for(:right, `{up}`))
  unprinted = each(left, right, " \{hand left}\n", "\{pair a | b} \{width a = 1 in}\r\n")
  expect is_refused("counter-\n{unprinted}\{clockwise}")
  expect not is_refused("counter-\n{left}{right}\{clockwise}")
}

test "a declaration on a printed line parts a prefix from its turn" {
  expect not is_refused(`counter-{pair a | b}{clockwise}`)
}

test "a turn that's only partly marked is refused by every command" with scenarios {
  with_tool(() => {
    for command in ["check -", "mirror -", "print -"] {
      expect run_command(command, input: `Turn it counter-{clockwise}.`) == CommandResult {
        exit_code: 1,
        stderr: `-:1:17: error: this turn is only partly marked; mark all of it, as in `
          + `{counterclockwise}, or if "counter" is another word, write {fixed counter} and a space`
          + "\n",
      }
    }
  })
}
