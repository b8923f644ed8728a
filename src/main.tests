// The commands, their options, files and exit codes. These tests run the real main on a simulated
// machine.
import server/scenarios {
  CommandResult, check_all_or_nothing, check_concurrent, read_file, run_command, write_file,
}

pub const left_arm: Str = embed "../examples/left-arm.txt"
const right_arm: Str = embed "../examples/right-arm.txt"
pub const right_arm_sheet: Str = embed "../examples/right-arm-sheet.txt"

pub const last_revision = "1. Last revision.\n"

// Any module's tests may run the whole program with this.
pub fn with_tool(scene: fn()) {
  scenarios.run(
    main,
    autostart: false,
    files: [("left", left_arm), ("right", right_arm), ("old", "old")],
    scene,
  )
}

test "each example mirrors to the other" with scenarios {
  with_tool(() => {
    expect run_command("mirror left") == CommandResult { stdout: right_arm }
    expect run_command("mirror -", input: right_arm) == CommandResult { stdout: left_arm }
    expect run_command("mirror left -o old") == CommandResult {}
    expect read_file("old") == right_arm
  })
}

test "the example is printed for the worker" with scenarios {
  with_tool(() => {
    expect run_command("print right") == CommandResult { stdout: right_arm_sheet }
    expect run_command("print left --hand right") == CommandResult { stdout: right_arm_sheet }
  })
}

test "either hand's sheet is printed from one file, with warnings if it's mirrored" with scenarios {
  (own, other) = each(("left", "right"), ("right", "left"))
  input = "\{hand {own}}\nGo \{{own}}, then left.\n"
  with_tool(() => {
    for command in ["print -", "print - --hand {own}"] {
      expect run_command(command, input: input)
        == CommandResult { stdout: "Go {own}, then left.\n" }
    }

    stderr = run_command("mirror -", input: input).stderr
    expect stderr.contains(`unmarked direction "left"`)
    expect run_command("print - --hand {other} -o old", input: input) == CommandResult { stderr }
    expect read_file("old") == "Go {other}, then left.\n"
  })
}

test "a mistake on either sheet is refused by every command" with scenarios {
  (input, message) = each(
    (
      """
        \{hand right}
        \{only right}
        \{step power}. Fit the power supply.
        \{end only}
        \{step}. Test what you fitted in step \{see power}.

        """,
      `5:38: error: the left-hand sheet has no step named "power"; name one with {step power}, `
        + "or take this reference off that sheet",
    ),
    (
      """
        \{hand left}
        \{facing front}
        \{only right}
        \{facing back}
        Fit the power supply.
        \{end only}
        Glue the \{left} block.

        """,
      "6:1: error: a passage has to end with the facing that it began with; "
        + `put {facing front} before this line`,
    ),
    (
      """
        \{hand left}
        \{width rail = 72 in}
        Drill hole 2
        \{only left}
        with the long bit,
        \{end only}
        \{71 5/8 in from the fixed left end of the rail}.

        """,
      "7:1: error: a number runs into this distance; put the whole number inside the mark, "
        + "or part them with a word or a comma and a space",
    ),
  )
  with_tool(() => {
    write_file("sofa.txt", input)
    for command in ["check", "mirror -o old", "print", "print --hand left", "print --hand right"] {
      expect run_command("{command} sofa.txt")
        == CommandResult { exit_code: 1, stderr: "sofa.txt:{message}\n" }
    }

    expect read_file("old") == "old"
  })
}

test "--hand needs a declared hand, and is only left, right or both, for print" with scenarios {
  with_tool(() => {
    expect run_command("print - -o old --hand {each(Hands.all).name}", input: "Go left.")
      == CommandResult {
        exit_code: 1,
        stderr: "-: error: --hand needs to know which hand this file is written for; "
          + "declare \{hand left} or \{hand right}\n",
      }

    for command in [
      "print - --hand Both",
      "print - --hand Left",
      "mirror - --hand left",
      "mirror - --hand both",
    ] {
      expect run_command("{command} -o old", input: `{hand left}`).exit_code == 2
    }

    expect read_file("old") == "old"
    expect read_file("old-left") is none and read_file("old-right") is none
  })
}

test "a distance with no known width is refused, and nothing is written" with scenarios {
  with_tool(() => {
    input = each(
      "Go \{left}.\nDrill \{1/2 in from the fixed left end of the slat}.\n",
      "\{width rail = 72 in}\nDrill \{1/2 in from the top edge of the slat}.\n",
    )
    for command in ["mirror -", "mirror - -o old", "check -", "print -"] {
      expect run_command(command, input: input) == CommandResult {
        exit_code: 1,
        stderr: "-:2:7: error: \"slat\" has no known width; declare \{width slat = ...}\n",
      }
    }

    expect read_file("old") == "old"
  })
}

test "unmarked words are listed, and only check fails for them" with scenarios {
  with_tool(() => {
    input = "Go \{left},\nthen right."
    warning = "-:2:6: warning: unmarked direction \"right\"\n"
    expect run_command("mirror -", input: input)
      == CommandResult { stdout: "Go \{right},\nthen right.", stderr: warning }
    expect run_command("check -", input: input) == CommandResult { exit_code: 1, stdout: warning }
    expect run_command("check left") == CommandResult {}
  })
}

test "the input is never overwritten" with scenarios {
  with_tool(() => {
    expect run_command("mirror left -o ./left").exit_code == 2
    expect read_file("left") == left_arm
  })
}

test "input that can't be read exits with 2" with scenarios {
  with_tool(() => {
    write_file("binary", [0xff, 0xfe])
    expect run_command("mirror binary")
      == CommandResult { exit_code: 2, stderr: "opposite-hand: the input isn't UTF-8 text\n" }
    expect run_command("mirror x")
      == CommandResult { exit_code: 2, stderr: "opposite-hand: \"x\": no such file or folder\n" }
  })
}

test "whatever fails, the output is the old file or the new one" with scenarios {
  with_tool(() => check_all_or_nothing("mirror left -o old"))
}

test "two runs that write one file don't mix their output" with scenarios {
  with_tool(() => check_concurrent("mirror left -o old", "mirror right -o old"))
}
