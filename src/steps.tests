import ./helpers { Sheets, either_hand, line_for, mirrored, printed, reasons_for }
import ./instructions
import ./unmarked

test "steps count from 1 with no hand declared, and a reference may come before its step" {
  expect printed("\{see b}, \{step a}. \{step}\n\{step b} \{see a}") == "3, 1. 2\n3 1"
  expect printed(`{step} `.repeat(11)) == "1 2 3 4 5 6 7 8 9 10 11 "
}

test "names are compared exactly, and are never mirrored or listed" {
  text = `{pair LA | RA}{step LA} {step RA} {step left} {step Left} {see LA} {see Left}`
  expect printed(text) == "1 2 3 4 1 4"
  expect mirrored(text) == text
  expect unmarked.find(instructions.read(text)).is_empty()
}

test "a name is refused the second time that it's on one sheet" {
  (one, other) = (each(Sheets.all), each(Sheets.all))
  text =
    "\{hand {each("left", "right")}}\n" + line_for(one, `{step a}`) + line_for(other, ` {step a}`)
  line = text.cut_text(` {step a}`).0.count("\n") + 1
  expect reasons_for(text) == match (one, other) {
    (:left, :right) | (:right, :left) => []
    (:both, :both) => [`3:2: the sheet already has a step named "a"; give this one another name`]
    else => {
      hand = if one == :both { other } else { one }
      [
        "{line}:2: the {hand.name}-hand sheet already has a step named \"a\"; give this one another name",
      ]
    }
  }
}

test "a reference is refused if it's on a sheet that doesn't have its step" {
  (reference, step) = (each(Sheets.all), each(either_hand))
  text = "\{hand {each("left", "right")}}\n"
    + line_for(reference, `{see a}`)
    + line_for(step, `{step a}`)
  line = if reference == :both { 2 } else { 3 }
  lacking = if step == :left { "right" } else { "left" }
  advice = `has no step named "a"; name one with {step a}, or take this reference off that sheet`
  expect reasons_for(text)
    == if reference == step { [] } else { ["{line}:1: the {lacking}-hand sheet {advice}"] }
  expect reasons_for(`{step A} {see a}`) == ["1:10: the sheet {advice}"]
}
