// What `print --hand both` writes, and when it writes nothing. sheet_files.tests has the files'
// names, links and locks.
import server/scenarios { CommandResult, read_file, run_command, write_file }
import ./main { last_revision, left_arm, right_arm_sheet, with_tool }

test "both sheets are written in one run, in place of last revision's" with scenarios {
  master = """
    \{hand right}
    \{pair LA-100 | RA-100}
    \{width rail = 72 in}
    \{facing front}
    \{step arm}. Stand arm \{part RA-100} at your \{right}.
    \{only right}
    \{step}. Fit the power supply.
    \{end only}
    \{step glue}. Glue a block \{12 3/8 in from the fixed left end of the rail}.
    \{step}. Check steps \{see arm} and \{see glue}.

    """
  left = """
    Face the front of the frame.
    1. Stand arm LA-100 at your left.
    2. Glue a block 59 5/8 in from the left end of the rail.
    3. Check steps 1 and 2.

    """
  right = """
    Face the front of the frame.
    1. Stand arm RA-100 at your right.
    2. Fit the power supply.
    3. Glue a block 12 3/8 in from the left end of the rail.
    4. Check steps 1 and 3.

    """
  with_tool(() => {
    write_file("master.txt", master)
    write_file("sheets/sofa.v2-left.txt", last_revision)
    expect run_command("print master.txt --hand both -o sheets/sofa.v2.txt") == CommandResult {}
    expect read_file("sheets/sofa.v2-left.txt") == left
    expect read_file("sheets/sofa.v2-right.txt") == right
    expect read_file("sheets/sofa.v2.txt") is none
  })
}

test "each file has its own hand's sheet, whichever hand the input is for" with scenarios {
  input = each("left", "right")
  with_tool(() => {
    expect run_command("print {input} --hand both -o old") == CommandResult {}
    expect read_file("old-left") == run_command("print {input} --hand left").stdout
    expect read_file("old-right") == right_arm_sheet
    expect read_file("old") == "old"
  })
}

test "both sheets are made from standard input, whose words are listed once" with scenarios {
  input = "\{hand left}\nTurn it \{clockwise}, with the glue that is left.\n"
  with_tool(() => {
    write_file("rev.2/sofa-right", last_revision)
    expect run_command("print - --hand both -o rev.2/sofa", input: input)
      == CommandResult { stderr: "-:2:44: warning: unmarked direction \"left\"\n" }
    expect read_file("rev.2/sofa-left") == "Turn it clockwise, with the glue that is left.\n"
    expect read_file("rev.2/sofa-right")
      == "Turn it counterclockwise, with the glue that is left.\n"
  })
}

test "--hand both needs -o, and the help shows it" with scenarios {
  with_tool(() => {
    expect run_command("print {each("right", "missing")} --hand both") == CommandResult {
      exit_code: 2,
      stderr: "opposite-hand: --hand both needs -o (see --help)\n",
    }

    expect run_command("print --help").stdout.contains("one of left, right, both")
  })
}

test "neither sheet is written if the input has a mistake" with scenarios {
  (master, line) = each(
    (
      "\{hand left}\n\{only left}\n\{step pin}. Fit the pin.\n\{end only}\n"
        + "\{step}. Check step \{see pin}.\n",
      5,
    ),
    ("\{hand both}\n", 1),
    ("\{hand left}\n\{only both}\n\{end only}\n", 2),
  )
  with_tool(() => {
    write_file("master.txt", master)
    write_file("sofa-left.txt", last_revision)
    stderr = run_command("print master.txt").stderr
    expect stderr.starts_with("master.txt:{line}:")
    expect run_command("print master.txt --hand both -o sofa.txt")
      == CommandResult { exit_code: 1, stderr }
    expect read_file("sofa-left.txt") == last_revision
    expect read_file("sofa-right.txt") is none
  })
}

test "neither sheet replaces the input, though --out may name it" with scenarios {
  (own, other) = each(("left", "right"), ("right", "left"))
  with_tool(() => {
    write_file("sofa-{own}.txt", left_arm)
    expect run_command("print ./sofa-{own}.txt --hand both -o sofa.txt") == CommandResult {
      exit_code: 2,
      stderr: "opposite-hand: \"sofa-{own}.txt\" is the input (see --help)\n",
    }

    expect read_file("sofa-{other}.txt") is none

    expect run_command("print sofa-{own}.txt --hand both -o sofa-{own}.txt") == CommandResult {}
    expect read_file("sofa-{own}-right.txt") == right_arm_sheet
    expect read_file("sofa-{own}.txt") == left_arm
  })
}

test "neither sheet is written if the input declares no hand" with scenarios {
  with_tool(() => {
    refused =
      run_command("print - --hand both -o sofa.txt", input: "Stand the arm at your \{right}.\n")
    expect refused.exit_code == 1 and refused.stdout == ""
    expect refused.stderr.contains("--hand needs to know which hand")
    expect read_file("sofa-left.txt") is none and read_file("sofa-right.txt") is none
  })
}

test "a master that's named like its own hand's sheet is kept" with scenarios {
  master = "\{hand right}\nStand the arm at your \{right}.\n"
  with_tool(() => {
    write_file("sofa-right.txt", master)
    expect run_command("print sofa-right.txt --hand both -o sofa.txt") == CommandResult {
      exit_code: 2,
      stderr: "opposite-hand: \"sofa-right.txt\" is the input (see --help)\n",
    }

    expect read_file("sofa-right.txt") == master
  })
}
