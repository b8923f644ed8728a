// Follows README.md's first example, as a newcomer would.
import server/scenarios { read_file, run_command, write_file }
import ./main { with_tool }

const readme: Str = embed "../README.md"

// Each command comes after "$ ", and what it prints is on the lines below it.
fn expect_session(session: Str) {
  for exchange in session.trim_prefix("$ ").split_text("$ ") {
    (command, some(shown)) = exchange.cut('\n') else panic("a command has to end its line")
    match command.cut(' ') {
      ("cat", some(file)) => expect read_file(file) == shown
      ("opposite-hand", some(arguments)) => {
        ran = run_command(arguments)
        expect ran.stdout == shown and ran.stderr == ""
        expect ran.exit_code == if shown.is_empty() { 0 } else { 1 }
      }
      else => panic("the example has a command that this test doesn't know")
    }
  }
}

test "README.md's first example runs as it's shown" with scenarios {
  [_, draft, _, checking, _, last_line, _, printing, ..] =
    readme.split_text("```\n").list() else panic("the example has lost a block")
  with_tool(() => {
    write_file("sofa.txt", draft)
    expect_session(checking)

    write_file("sofa.txt", "{draft.trim_end().cut_last('\n').0}\n{last_line}")
    expect_session(printing)
  })
}
