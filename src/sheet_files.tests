// What becomes of the two files of `--hand both`: their names, links, locks and failures.
import server/scenarios { CommandResult, check_concurrent, read_file, run_command, write_file }
import ./main { last_revision, right_arm_sheet, with_tool }

test "the hand goes before the extension, if there is one" {
  (out, left) = each(
    ("sheets/sofa.txt", "sheets/sofa-left.txt"),
    ("sofa.v2.txt", "sofa.v2-left.txt"),
    ("rev.2/sofa", "rev.2/sofa-left"),
    ("../é.2/sofa..é", "../é.2/sofa.-left.é"),
    ("./sofa", "./sofa-left"),
    (".sofa", "-left.sofa"),
    ("sofa.", "sofa-left."),
    ("sheets/", "sheets/-left"),
  )
  expect "{name_for(system.any_setting(out), :left)}" == left
}

test "any name gets its hand at the last full stop after the last slash" (
  drawn: List<u8>,
  hand: Side,
) {
  out = drawn.map(byte => ["a", ".", "/", "é"][byte % 4]).join("")
  var at = out.size
  for index, byte in out.bytes {
    if byte == '.' { at = index }
    if byte == '/' { at = out.size }
  }

  expect "{name_for(system.any_setting(out), hand)}" == "{out[..at]}-{hand.name}{out[at..]}"
}

test "a sheet that can't be written is named, and the left one is written first" with scenarios {
  with_tool(() => {
    expect run_command("print left --hand both -o new/sofa.txt") == CommandResult {
      exit_code: 2,
      stderr: "opposite-hand: \"new/sofa-left.txt\": no such file or folder\n",
    }

    write_file("a-left/file", "")
    write_file("a-right", last_revision)
    expect run_command("print left --hand both -o a")
      == CommandResult { exit_code: 2, stderr: "opposite-hand: \"a-left\": it's a folder\n" }
    expect read_file("a-right") == last_revision

    write_file("b-left", last_revision)
    write_file("b-right/file", "")
    expect run_command("print left --hand both -o b")
      == CommandResult { exit_code: 2, stderr: "opposite-hand: \"b-right\": it's a folder\n" }
    expect read_file("b-left") == run_command("print left").stdout
  })
}

test "neither sheet is written if both names lead to one file" with scenarios {
  with_tool(() => {
    link("sofa-left", "sofa-right")
    expect run_command("print left --hand both -o sofa") == CommandResult {
      exit_code: 2,
      stderr: "opposite-hand: sofa-left and sofa-right lead to the same file\n",
    }

    expect read_file("sofa-right") is none
  })
}

test "two runs that write both sheets don't leave one from each revision" with scenarios {
  with_tool(() => {
    write_file("revised", `{hand left}Go {left}.`)
    check_concurrent("print left --hand both -o sofa", "print revised --hand both -o sofa")
  })
}

test "two runs leave one revision if one reaches the sheets by links from elsewhere"
    with scenarios {
  with_tool(() => {
    write_file("revised", `{hand left}Go {left}.`)
    write_file("line/sofa-left.txt", last_revision)
    write_file("line/sofa-right.txt", last_revision)
    link("sheets/sofa-left.txt", "../line/sofa-left.txt")
    link("sheets/sofa-right.txt", "../line/sofa-right.txt")
    check_concurrent(
      "print left --hand both -o sheets/sofa.txt",
      "print revised --hand both -o line/sofa.txt",
    )
  })
}

// How a run's two names lead to the sheets' files.
type Route = links | chained_links | linked_folder | crossed_links

// Returns what to give -o.
fn Route.make(self, folder: Str, left: Str, right: Str) -> Text {
  (first, second) = if self == :crossed_links { (right, left) } else { (left, right) }
  for (hand, file) in [("left", first), ("right", second)] {
    match self {
      :links | :crossed_links => link("{folder}/s-{hand}", "../{file}")
      :chained_links => {
        link("{folder}/s-{hand}", "next/{hand}")
        link("{folder}/next/{hand}", "/here/{file}")
      }
      :linked_folder => link("{folder}.real/below/s-{hand}", "../../{file}")
    }
  }

  if self == :linked_folder { link(folder, "{folder}.real/below") }
  "{folder}/s"
}

test "two runs take turns by any routes to two files, in one folder or two" with scenarios {
  set_time_limit(120s)
  (left, right) = ("line/a", each("line/b", "other/b"))
  with_tool(() => {
    write_file("1", `{hand left}1 {left}`)
    write_file("2", `{hand left}2 {left}`)

    // Only one of the two files is there yet.
    write_file(left, last_revision)
    write_file("other/notes", "")

    one = each(Route.all).make("one", left, right)
    two = each(Route.links, Route.crossed_links).make("two", left, right)
    check_concurrent("print 1 --hand both -o {one}", "print 2 --hand both -o {two}")
    expect (read_file(left), read_file(right)) is (some(_), some(_))
  })
}

test "with no locks, two runs that both succeed still leave one revision" with scenarios {
  with_tool(() => {
    scenarios.main_host().edit_disk(disk => { disk.has_flock = false })
    for revision in ["1", "2"] { write_file(revision, "\{hand left}{revision}") }
    outcomes = simulate(only: [:slow], () => {
      runs = ["1", "2"].map(name => scenarios.start_command("print {name} --hand both -o sofa"))
      runs.map(started => (started.wait_for_exit(1h), started.stderr()))
    })

    gave_way = "opposite-hand: another run replaced sofa-left at the same time\n"
    expect outcomes.all(
      ((code, stderr)) => (code == 0 and stderr == "") or (code == 2 and stderr == gave_way)
    )
    if outcomes.all(((code, _)) => code == 0) {
      expect read_file("sofa-left") == read_file("sofa-right")
    }
  })
}

fn link(name: Str, target: Str) {
  scenarios.main_host().run_function(() => {
    path = system.any_path(name)
    io.make_folders(path.parent() else ".") catch e { panic("{e}") }
    file_details.make_symlink(system.any_path(target), path) catch e { panic("{e}") }
  })
}

test "whatever fails, each sheet is whole, and both are new if the run succeeds" with scenarios {
  with_tool(() => {
    write_file("sofa-left", last_revision)
    write_file("sofa-right", last_revision)
    command = "print - --hand both -o sofa"
    exit_code = simulate(() => run_command(command, input: `{hand right}{right}`).exit_code)

    sheets = (read_file("sofa-left") else "", read_file("sofa-right") else "")
    expect sheets == ("left", "right")
      or (exit_code != 0 and sheets.1 == last_revision and ["left", last_revision].has(sheets.0))
  })
}

test "both sheets are written on a disk that has no locks" with scenarios {
  with_tool(() => {
    scenarios.main_host().edit_disk(disk => { disk.has_flock = false })
    expect run_command("print left --hand both -o sofa") == CommandResult {}
    expect read_file("sofa-right") == right_arm_sheet
  })
}
