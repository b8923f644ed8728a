// These tests run the real main on a simulated machine.
import server/scenarios {
  CommandResult, check_all_or_nothing, check_concurrent, read_file, run_command, write_file,
}

const left_arm: Str = embed "../examples/left-arm.txt"
const right_arm: Str = embed "../examples/right-arm.txt"
pub const right_arm_sheet: Str = embed "../examples/right-arm-sheet.txt"

pub fn with_tool(scene: fn()) {
  scenarios.run(
    main,
    autostart: false,
    files: [("left", left_arm), ("right", right_arm), ("old", "old")],
    scene,
  )
}

test "each example mirrors to the other" with scenarios {
  with_tool(() => {
    expect run_command("mirror left") == CommandResult { stdout: right_arm }
    expect run_command("mirror -", input: right_arm) == CommandResult { stdout: left_arm }
    expect run_command("mirror left -o old") == CommandResult {}
    expect read_file("old") == right_arm
  })
}

test "the example is printed for the worker" with scenarios {
  with_tool(() => {
    expect run_command("print right") == CommandResult { stdout: right_arm_sheet }
    expect run_command("print left --hand right") == CommandResult { stdout: right_arm_sheet }
  })
}

test "either hand's sheet is printed from one file, with warnings if it's mirrored" with scenarios {
  (own, other) = each(("left", "right"), ("right", "left"))
  input = "\{hand {own}}\nGo \{{own}}, then left.\n"
  with_tool(() => {
    for command in ["print -", "print - --hand {own}"] {
      expect run_command(command, input: input)
        == CommandResult { stdout: "Go {own}, then left.\n" }
    }

    stderr = run_command("mirror -", input: input).stderr
    expect stderr.contains(`unmarked direction "left"`)
    expect run_command("print - --hand {other} -o old", input: input) == CommandResult { stderr }
    expect read_file("old") == "Go {other}, then left.\n"
  })
}

test "each hand gets its own passages and step numbers" with scenarios {
  input = """
    \{hand left}
    \{pair LA-100 | RA-100}
    \{width rail = 72 in}
    \{facing front}
    \{step arm}. Stand arm \{part LA-100} at your \{left}.
    \{only right}
    \{step}. Fit the power supply inside RA-100, with its cord to the left.
    \{step hook}. Bolt the hook \{2 3/8 in from the fixed left end of the rail}.
    \{end only}
    \{only left}
    \{step hook}. Bolt the pin at the \{right} end.
    \{end only}
    \{step glue}. Glue a block \{12 3/8 in from the fixed left end of the rail}.
    \{step}. Check steps \{see arm}, \{see hook} and \{see glue}.

    """
  left = """
    Face the front of the frame.
    1. Stand arm LA-100 at your left.
    2. Bolt the pin at the right end.
    3. Glue a block 12 3/8 in from the left end of the rail.
    4. Check steps 1, 2 and 3.

    """
  right = """
    Face the front of the frame.
    1. Stand arm RA-100 at your right.
    2. Fit the power supply inside RA-100, with its cord to the left.
    3. Bolt the hook 2 3/8 in from the left end of the rail.
    4. Glue a block 59 5/8 in from the left end of the rail.
    5. Check steps 1, 3 and 4.

    """
  mirrored = input
    .replace(`{hand left}`, `{hand right}`)
    .replace(`{part LA-100} at your {left}`, `{part RA-100} at your {right}`)
    .replace("12 3/8 in", "59 5/8 in")
  with_tool(() => {
    write_file("sofa.txt", input)
    expect run_command("print sofa.txt") == CommandResult { stdout: left }
    expect run_command("print sofa.txt --hand right") == CommandResult { stdout: right }
    expect run_command("mirror sofa.txt") == CommandResult { stdout: mirrored }
    expect run_command("check sofa.txt") == CommandResult {}
  })
}

test "a passage for the other hand is printed for its own facing" with scenarios {
  input = """
    \{hand right}
    \{facing front}
    \{step}. Leave the screws loose until step \{see last}.
      \{only left}

    \{facing upturned}
    \{step}. Staple the label on the \{sofa left}.
    \{facing front}
      \{end only}
    \{step last}. Tighten the \{sofa right} screw \{fixed clockwise}, then the left one.

    """
  stdout = """
    Face the front of the frame.
    1. Leave the screws loose until step 3.

    Face the front of the upturned frame.
    2. Staple the label on the right.
    Face the front of the frame.
    3. Tighten the left screw clockwise, then the left one.

    """
  with_tool(() => {
    expect run_command("print - --hand left", input: input)
      == CommandResult { stdout, stderr: "-:10:73: warning: unmarked direction \"left\"\n" }
  })
}

test "a mistake on either sheet is refused by every command" with scenarios {
  (input, message) = each(
    (
      """
        \{hand right}
        \{only right}
        \{step power}. Fit the power supply.
        \{end only}
        \{step}. Test what you fitted in step \{see power}.

        """,
      `5:38: error: the left-hand sheet has no step named "power"; name one with {step power}, `
        + "or take this reference off that sheet",
    ),
    (
      """
        \{hand left}
        \{facing front}
        \{only right}
        \{facing back}
        Fit the power supply.
        \{end only}
        Glue the \{left} block.

        """,
      "6:1: error: a passage has to end with the facing that it began with; "
        + `put {facing front} before this line`,
    ),
    (
      """
        \{hand left}
        \{width rail = 72 in}
        Drill hole 2
        \{only left}
        with the long bit,
        \{end only}
        \{71 5/8 in from the fixed left end of the rail}.

        """,
      "7:1: error: a number runs into this distance; put the whole number inside the mark, "
        + "or part them with a word or a comma and a space",
    ),
  )
  with_tool(() => {
    write_file("sofa.txt", input)
    for command in ["check", "mirror -o old", "print", "print --hand left", "print --hand right"] {
      expect run_command("{command} sofa.txt")
        == CommandResult { exit_code: 1, stderr: "sofa.txt:{message}\n" }
    }

    expect read_file("old") == "old"
  })
}

test "--hand needs a declared hand, and is only left, right or both, for print" with scenarios {
  with_tool(() => {
    expect run_command("print - -o old --hand {each(Hands.all).name}", input: "Go left.")
      == CommandResult {
        exit_code: 1,
        stderr: "-: error: --hand needs to know which hand this file is written for; "
          + "declare \{hand left} or \{hand right}\n",
      }

    for command in [
      "print - --hand Both",
      "print - --hand Left",
      "mirror - --hand left",
      "mirror - --hand both",
    ] {
      expect run_command("{command} -o old", input: `{hand left}`).exit_code == 2
    }

    expect read_file("old") == "old"
    expect read_file("old-left") is none and read_file("old-right") is none
  })
}

test "a distance with no known width is refused, and nothing is written" with scenarios {
  with_tool(() => {
    input = "Go \{left}.\nDrill \{1/2 in from the fixed left end of the slat}.\n"
    for command in ["mirror -", "mirror - -o old", "check -", "print -"] {
      expect run_command(command, input: input) == CommandResult {
        exit_code: 1,
        stderr: "-:2:7: error: \"slat\" has no known width; declare \{width slat = ...}\n",
      }
    }

    expect read_file("old") == "old"
  })
}

test "a turn that's only partly marked is refused by every command" with scenarios {
  with_tool(() => {
    for command in ["check -", "mirror -", "print -"] {
      expect run_command(command, input: `Turn it counter-{clockwise}.`) == CommandResult {
        exit_code: 1,
        stderr: `-:1:17: error: this turn is only partly marked; mark all of it, as in `
          + `{counterclockwise}, or if "counter" is another word, write {fixed counter} and a space`
          + "\n",
      }
    }
  })
}

test "a number that runs into a recalculated distance is refused by every command" with scenarios {
  (input, place) = each(
    ("\{width rail = 72 in}\nDrill 12 \{3/8 in from the fixed left end of the rail}.\n", "2:10"),
    (
      "\{width rail = 72 in}\n\{facing back}\nDrill hole 2\n"
        + "\{71 5/8 in from the fixed sofa right end of the rail}.\n",
      "4:1",
    ),
    ("\{width rail = 900 mm}\nDrill 12.\{5 mm from the fixed left end of the rail}.\n", "2:10"),
  )
  with_tool(() => {
    for command in ["check -", "mirror -", "print -", "mirror - -o old", "print - -o old"] {
      expect run_command(command, input: input) == CommandResult {
        exit_code: 1,
        stderr: "-:{place}: error: a number runs into this distance; put the whole number inside "
          + "the mark, or part them with a word or a comma and a space\n",
      }
    }

    expect read_file("old") == "old"
  })
}

test "a number may be set apart from a distance, or come before one that's kept" with scenarios {
  input = """
    \{width rail = 72 in}
    2. \{3 in from the fixed left end of the rail}, drill hole 2, \{71 5/8 in from the fixed left end of the rail}.
    Fit block 4 \{3 in from the left end of the rail} and block 5 \{1 in from the fixed top edge of the rail}.

    """
  output = """
    \{width rail = 72 in}
    2. \{69 in from the fixed left end of the rail}, drill hole 2, \{3/8 in from the fixed left end of the rail}.
    Fit block 4 \{3 in from the right end of the rail} and block 5 \{1 in from the fixed top edge of the rail}.

    """
  with_tool(() => {
    expect run_command("mirror -", input: input) == CommandResult { stdout: output }
  })
}

test "feet before a recalculated distance are refused" with scenarios {
  (feet, place) = each(("Drill 5 ft ", "2:12"), ("Drill at 5'-\n", "3:1"))
  input = "\{width rail = 72 in}\n{feet}\{3 in from the fixed left end of the rail}.\n"
  with_tool(() => {
    for command in ["check -", "mirror -", "print -"] {
      expect run_command(command, input: input) == CommandResult {
        exit_code: 1,
        stderr: "-:{place}: error: a number runs into this distance; put the whole number inside "
          + "the mark, or part them with a word or a comma and a space\n",
      }
    }
  })
}

test "feet may have no number, be set apart, or come before a kept distance" with scenarios {
  input = """
    \{width rail = 72 in}
    Screw on the feet \{3 in from the fixed left end of the rail}.
    Run a cord of 5 ft, \{12 3/8 in from the fixed left end of the rail}.
    Drill 5 ft \{3 in from the left end of the rail}.

    """
  output = """
    \{width rail = 72 in}
    Screw on the feet \{69 in from the fixed left end of the rail}.
    Run a cord of 5 ft, \{59 5/8 in from the fixed left end of the rail}.
    Drill 5 ft \{3 in from the right end of the rail}.

    """
  with_tool(() => {
    expect run_command("mirror -", input: input) == CommandResult { stdout: output }
  })
}

test "fixed words that only sound like a distance are printed as written" with scenarios {
  input = """
    \{hand left}
    Number the \{left} slats \{fixed (from left to right)}.
    Drill \{fixed 3 in from the top, at a right angle}.

    """
  stdout = """
    Number the right slats (from left to right).
    Drill 3 in from the top, at a right angle.

    """
  with_tool(() => {
    expect run_command("print - --hand right", input: input) == CommandResult { stdout }

    refused =
      run_command("print -", input: `Drill {fixed (3 in from the top, 2 in from the left)}.`)
    expect refused.exit_code == 1 and refused.stdout == ""
    expect refused.stderr.contains("before the edge")
  })
}

test "a fixed side of the sofa with a capital is refused, with its spelling" with scenarios {
  with_tool(() => {
    expect run_command("print -", input: "\{facing back}\n\{fixed Sofa left} takes the label.\n")
      == CommandResult { exit_code: 1, stderr: "-:2:1: error: write this as \{fixed sofa left}\n" }
  })
}

test "unmarked words are listed, and only check fails for them" with scenarios {
  with_tool(() => {
    input = "Go \{left},\nthen right."
    warning = "-:2:6: warning: unmarked direction \"right\"\n"
    expect run_command("mirror -", input: input)
      == CommandResult { stdout: "Go \{right},\nthen right.", stderr: warning }
    expect run_command("check -", input: input) == CommandResult { exit_code: 1, stdout: warning }
    expect run_command("check left") == CommandResult {}
  })
}

test "a paired part is listed in other capitals, unless it has only one letter" with scenarios {
  input = """
    \{pair inner arm | outer arm}
    \{pair A1 | A2}
    \{pair LA-100 | RA-100}
    Inner arm first, then the OUTER
    ARM and la-100.
    Use a 1/4 in bit and a2 screws on A2 and both inner arms.

    """
  stdout = """
    sofa.txt:4:1: warning: unmarked handed part "Inner arm"
    sofa.txt:4:27: warning: unmarked handed part "OUTER ARM"
    sofa.txt:5:9: warning: unmarked handed part "la-100"
    sofa.txt:6:35: warning: unmarked handed part "A2"

    """
  with_tool(() => {
    write_file("sofa.txt", input)
    expect run_command("check sofa.txt") == CommandResult { exit_code: 1, stdout }
  })
}

test "a paired name with just its direction marked is listed, unless that's enough" with scenarios {
  input = """
    \{pair LH-100 | RH-200}
    \{pair left arm | right arm}
    \{pair left post 7 | right post 8}
    Fit \{LH}-100 to the \{left} arm.
    \{Left} post 7 takes \{part LH-100} and \{fixed LH}-100.

    """
  stdout = """
    -:4:5: warning: unmarked handed part "LH-100"
    -:5:1: warning: unmarked handed part "Left post 7"

    """
  with_tool(() => {
    expect run_command("check -", input: input) == CommandResult { exit_code: 1, stdout }
    expect run_command("mirror -", input: input).stderr == stdout
  })
}

test "a name that starts or ends with a sign is listed beside a letter" with scenarios {
  input = """
    \{pair #101 | #102}
    \{pair arm (L) | arm (R)}
    Fit Part#101 and P/N#102, but not #1010.
    Fit arm (L)x2, but not forearm (R).

    """
  stdout = """
    -:3:9: warning: unmarked handed part "#101"
    -:3:21: warning: unmarked handed part "#102"
    -:4:5: warning: unmarked handed part "arm (L)"

    """
  with_tool(() => {
    expect run_command("check -", input: input) == CommandResult { exit_code: 1, stdout }
  })
}

test "LSF and RSF flip as LAF and RAF do" with scenarios {
  fixed = `{fixed RSF} carton, {fixed L/H} thread` + "\n"
  with_tool(() => {
    expect run_command("mirror -", input: `{LSF} sofa, {rsf} chaise, {Lsf} label, ` + fixed)
      == CommandResult { stdout: `{RSF} sofa, {lsf} chaise, {Rsf} label, ` + fixed }
  })
}

test "the factory's own words for a hand are listed" with scenarios {
  input = """
    LSF sofa, L/H arm, r.h. post, Leftside.
    Turn C.C.W. then C.W
    L-bracket, L/R, LeftArm, 5 gal/h, rail/hook, \{fixed R/H} thread

    """
  stdout = """
    -:1:1: warning: unmarked direction "LSF"
    -:1:11: warning: unmarked direction "L/H"
    -:1:20: warning: unmarked direction "r.h"
    -:1:31: warning: unmarked direction "Leftside"
    -:2:6: warning: unmarked direction "C.C.W"
    -:2:18: warning: unmarked direction "C.W"

    """
  with_tool(() => {
    expect run_command("check -", input: input) == CommandResult { exit_code: 1, stdout }
  })
}

test "a byte-order mark isn't a column" with scenarios {
  stdout = """
    -:1:1: warning: unmarked direction "left"
    -:1:11: warning: unmarked direction "right"
    -:2:1: warning: unmarked direction "left"

    """
  with_tool(() => {
    expect run_command("check -", input: "\u{feff}left arm, right arm\nleft leg\n")
      == CommandResult { exit_code: 1, stdout }
  })
}

test "a byte-order mark changes no message, and is kept in the output" with scenarios {
  input = each("", "é ", `{up} `, "\n", "\n\u{feff}") + each(
    "left",
    `LA {pair LA | RA}`,
    `{lfet}`,
    `a{cw}`,
    `{sofa left}`,
    `{pair a | a}`,
    `{part a}`,
    `2 {1 in from the fixed left end of the a} {width a = 3 in}`,
  )
  with_tool(() => {
    plain = run_command("mirror -", input: input)
    expect not plain.stderr.is_empty()

    stdout: Text = if plain.exit_code == 0 { "\u{feff}{plain.stdout}" } else { "" }
    expect run_command("mirror -", input: "\u{feff}{input}") == CommandResult { ..plain, stdout }
  })
}

test "the input is never overwritten" with scenarios {
  with_tool(() => {
    expect run_command("mirror left -o ./left").exit_code == 2
    expect read_file("left") == left_arm
  })
}

test "input that can't be read exits with 2" with scenarios {
  with_tool(() => {
    write_file("binary", [0xff, 0xfe])
    expect run_command("mirror binary")
      == CommandResult { exit_code: 2, stderr: "opposite-hand: the input isn't UTF-8 text\n" }
    expect run_command("mirror x")
      == CommandResult { exit_code: 2, stderr: "opposite-hand: \"x\": no such file or folder\n" }
  })
}

test "whatever fails, the output is the old file or the new one" with scenarios {
  with_tool(() => check_all_or_nothing("mirror left -o old"))
}

test "two runs that write one file don't mix their output" with scenarios {
  with_tool(() => check_concurrent("mirror left -o old", "mirror right -o old"))
}

pub const last_revision = "1. Last revision.\n"

test "both sheets are written in one run, in place of last revision's" with scenarios {
  master = """
    \{hand right}
    \{pair LA-100 | RA-100}
    \{width rail = 72 in}
    \{facing front}
    \{step arm}. Stand arm \{part RA-100} at your \{right}.
    \{only right}
    \{step}. Fit the power supply.
    \{end only}
    \{step glue}. Glue a block \{12 3/8 in from the fixed left end of the rail}.
    \{step}. Check steps \{see arm} and \{see glue}.

    """
  left = """
    Face the front of the frame.
    1. Stand arm LA-100 at your left.
    2. Glue a block 59 5/8 in from the left end of the rail.
    3. Check steps 1 and 2.

    """
  right = """
    Face the front of the frame.
    1. Stand arm RA-100 at your right.
    2. Fit the power supply.
    3. Glue a block 12 3/8 in from the left end of the rail.
    4. Check steps 1 and 3.

    """
  with_tool(() => {
    write_file("master.txt", master)
    write_file("sheets/sofa.v2-left.txt", last_revision)
    expect run_command("print master.txt --hand both -o sheets/sofa.v2.txt") == CommandResult {}
    expect read_file("sheets/sofa.v2-left.txt") == left
    expect read_file("sheets/sofa.v2-right.txt") == right
    expect read_file("sheets/sofa.v2.txt") is none
  })
}

test "each file has its own hand's sheet, whichever hand the input is for" with scenarios {
  input = each("left", "right")
  with_tool(() => {
    expect run_command("print {input} --hand both -o old") == CommandResult {}
    expect read_file("old-left") == run_command("print {input} --hand left").stdout
    expect read_file("old-right") == right_arm_sheet
    expect read_file("old") == "old"
  })
}

test "both sheets are made from standard input, whose words are listed once" with scenarios {
  input = "\{hand left}\nTurn it \{clockwise}, with the glue that is left.\n"
  with_tool(() => {
    write_file("rev.2/sofa-right", last_revision)
    expect run_command("print - --hand both -o rev.2/sofa", input: input)
      == CommandResult { stderr: "-:2:44: warning: unmarked direction \"left\"\n" }
    expect read_file("rev.2/sofa-left") == "Turn it clockwise, with the glue that is left.\n"
    expect read_file("rev.2/sofa-right")
      == "Turn it counterclockwise, with the glue that is left.\n"
  })
}

test "--hand both needs -o, and the help shows it" with scenarios {
  with_tool(() => {
    expect run_command("print {each("right", "missing")} --hand both") == CommandResult {
      exit_code: 2,
      stderr: "opposite-hand: --hand both needs -o (see --help)\n",
    }

    expect run_command("print --help").stdout.contains("one of left, right, both")
  })
}

test "neither sheet is written if the input has a mistake" with scenarios {
  (master, line) = each(
    (
      "\{hand left}\n\{only left}\n\{step pin}. Fit the pin.\n\{end only}\n"
        + "\{step}. Check step \{see pin}.\n",
      5,
    ),
    ("\{hand both}\n", 1),
    ("\{hand left}\n\{only both}\n\{end only}\n", 2),
  )
  with_tool(() => {
    write_file("master.txt", master)
    write_file("sofa-left.txt", last_revision)
    stderr = run_command("print master.txt").stderr
    expect stderr.starts_with("master.txt:{line}:")
    expect run_command("print master.txt --hand both -o sofa.txt")
      == CommandResult { exit_code: 1, stderr }
    expect read_file("sofa-left.txt") == last_revision
    expect read_file("sofa-right.txt") is none
  })
}

test "neither sheet replaces the input, though --out may name it" with scenarios {
  (own, other) = each(("left", "right"), ("right", "left"))
  with_tool(() => {
    write_file("sofa-{own}.txt", left_arm)
    expect run_command("print ./sofa-{own}.txt --hand both -o sofa.txt") == CommandResult {
      exit_code: 2,
      stderr: "opposite-hand: \"sofa-{own}.txt\" is the input (see --help)\n",
    }

    expect read_file("sofa-{other}.txt") is none

    expect run_command("print sofa-{own}.txt --hand both -o sofa-{own}.txt") == CommandResult {}
    expect read_file("sofa-{own}-right.txt") == right_arm_sheet
    expect read_file("sofa-{own}.txt") == left_arm
  })
}
