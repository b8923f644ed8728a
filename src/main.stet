// The command line. Only this module and sheet_files read or write anything.
import cli
import io
import system { Setting }
import ./direction { Side }
import ./document { Refused, Remark }
import ./instructions { Instructions }
import ./sheet
import ./unmarked
import ./sheet_files

const program = "opposite-hand"

// Rewrites marked assembly instructions for the mirror-image product.
type Command =
  | mirror(file: cli.FileOrDash, Output)  // write the marked text for the opposite hand
  // write the sheet that a worker reads, with no marks
  | print(file: cli.FileOrDash, Output, Sheet)
  | check(file: cli.FileOrDash)  // list what nobody marked, and exit with 1 if there's any

data Output {
  out: cli.File?,  // write to this file, and not to standard output
}

data Sheet {
  // write this hand's sheet, whichever hand the file is written for; both needs -o, and puts
  // -left and -right in that name
  hand: Hands?,
}

table Hands | side: Side? {
  left      | :left
  right     | :right
  both      | none
}

Command is cli.Cli
Output is cli.Cli { out as "-o --out FILE" }
Sheet is cli.Cli { hand as "--hand" }

type BothNeedOut {}
type NoHand {}
type NotUtf8 {}
type SheetIsInput { name: Text }
type WouldOverwriteInput {}

fn main() -> u8 {
  command = cli.read<Command>(program) catch e { return cli.report(e) }
  run(command) catch failure {
    match failure {
      Refused(refused) => {
        for reason in refused.reasons { io.print_error(located(command.input(), "error", reason)) }
        1
      }
      NoHand(_) => {
        io.print_error(
          "{command.input().text()}: error: --hand needs to know which hand this file is "
            + `written for; declare {hand left} or {hand right}`
        )
        1
      }
      WouldOverwriteInput(_) => cli.report(cli.invalid(program, "--out is the input"))
      SheetIsInput(found) => cli.report(cli.invalid(program, "{found.name} is the input"))
      sheet_files.SheetReplaced(found) =>
        io.report(2, "opposite-hand: another run replaced {found.name} at the same time")
      sheet_files.SheetsShareFile(names) =>
        io.report(2, "opposite-hand: {names.left} and {names.right} lead to the same file")
      BothNeedOut(_) => cli.report(cli.invalid(program, "--hand both needs -o"))
      NotUtf8(_) => io.report(2, "opposite-hand: the input isn't UTF-8 text")
      io.Error(e) => io.report(2, "opposite-hand: {e}")
    }
  }
}

fn Command.input(self) -> cli.FileOrDash {
  match self {
    :mirror(file, _) | :print(file, _, _) | :check(file) => file
  }
}

fn Command.out(self) -> Path? {
  match self {
    :mirror(_, output) | :print(_, output, _) => output.out?.path()
    :check(_) => none
  }
}

fn run(command: Command) -> u8 {
  // Instructions that are refused write nothing.
  claim before write_output(_, _) { instructions.read returned _ }
  claim before sheet_files.save_both(_, _, _) { instructions.read returned _ }
  claim never uses files except [files.read, write_output, sheet_files.save_both]
  claim never uses Stdout except [write_output]

  // Each command writes its own result, for the text that was read.
  claim before write_output(text, _) {
    any instructions.read returned marked {
      (any read_input returned input { input == marked.source }) and match command {
        :mirror(_, _) => text == marked.mirrored_text()
        :print(_, _, asked) => if asked.hand is none or asked.hand?.side == marked.hand {
          text == sheet.text(marked)
        } else {
          marked.hand is not none and text == sheet.text(marked.mirrored())
        }
        :check(_) => true
      }
    }
  }

  // `--hand both` saves each hand's sheet of the text that was read, and writes nothing else.
  claim before sheet_files.save_both(left_sheet, right_sheet, name) {
    command is :print(_, Output { out: some(given) }, Sheet { hand: some(:both) })
      and name == given.setting()
      and any instructions.read returned marked {
        (any read_input returned input { input == marked.source })
          and is_sheet_for(left_sheet, marked, :left)
          and is_sheet_for(right_sheet, marked, :right)
      }
  }

  claim if command is :print(_, _, Sheet { hand: some(:both) }) {
    write_output never called and if succeeds { sheet_files.save_both returned _ }
  }

  // `check` passes only if nothing is unmarked.
  claim if succeeds and command is :check(_) {
    any instructions.read returned marked { (result == 0) == unmarked.find(marked).is_empty() }
  }

  if command is :print(file, output, Sheet { hand: some(:both) }) {
    print_both(file, output.out else fail BothNeedOut {})
    return 0
  }

  out = command.out()
  if out is some(path) and is_input(path, command.input()) { fail WouldOverwriteInput {} }

  original = instructions.read(read_input(command.input()))
  match command {
    :mirror(file, _) => {
      warn(original, file)
      write_output(original.mirrored_text(), out)
    }
    :print(_, _, asked) if asked.hand is none or asked.hand?.side == original.hand =>
      write_output(sheet.text(original), out)
    :print(file, _, _) => {
      if original.hand is none { fail NoHand {} }
      warn(original, file)
      write_output(sheet.text(original.mirrored()), out)
    }
    :check(file) => {
      lines = warnings(original, file).map(warning => "{warning}\n")
      write_output(lines.join(""), out)
      if not lines.is_empty() { return 1 }
    }
  }

  0
}

spec fn is_sheet_for(text: Str, marked: Instructions, hand: Side) -> Bool {
  (marked.hand == hand and text == sheet.text(marked))
    or (marked.mirrored().hand == hand and text == sheet.text(marked.mirrored()))
}

fn print_both(file: cli.FileOrDash, out: cli.File) {
  for hand in Side.all {
    path = sheet_files.path_for(out.setting(), hand)
    if is_input(path, file) { fail SheetIsInput { name: path.display() } }
  }

  original = instructions.read(read_input(file))
  own_hand = original.hand else fail NoHand {}
  warn(original, file)

  (own, other) = (sheet.text(original), sheet.text(original.mirrored()))
  match own_hand {
    :left => sheet_files.save_both(own, other, out.setting())
    :right => sheet_files.save_both(other, own, out.setting())
  }
}

fn read_input(file: cli.FileOrDash) -> Text {
  contents = io.reader_or_stdin(file.path()).read_all()
  contents.into_text() else fail NotUtf8 {}
}

// Ask before reading, since standard input no longer says what file it is after that.
fn is_input(path: Path, input: cli.FileOrDash) -> Bool {
  if input.path() is some(source) { return io.is_same_file(source, path) }
  :ok(redirected) = Stdin.stat_file() else return false
  io.stat(path) is some(existing) and existing.is_same_file(redirected)
}

fn write_output(text: Str, out: Path?) { io.save_or_print(out, add => add(text)) }

fn warn(original: Instructions, file: cli.FileOrDash) {
  for warning in warnings(original, file) { io.print_error(warning) }
}

fn warnings(original: Instructions, file: cli.FileOrDash) -> List<Text> {
  unmarked.remarks(original).map(remark => located(file, "warning", remark))
}

// It's in the form that compilers use, so that an editor can jump to the place.
fn located(file: cli.FileOrDash, severity: Str, remark: Remark) -> Text {
  "{file.text()}:{remark.place.line}:{remark.place.column}: {severity}: {remark.message}"
}
