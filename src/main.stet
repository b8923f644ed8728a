// The command line. Only this module and sheet_files read or write anything.
import cli
import io
import system { Setting }
import ./direction { Side }
import ./document { Refused, Remark }
import ./instructions { Instructions }
import ./sheet
import ./unmarked
import ./sheet_files

const program = "opposite-hand"

// Rewrites marked assembly instructions for the mirror-image product.
type Command =
  | mirror(file: cli.FileOrDash, Output)  // write the marked text for the opposite hand
  // write the sheet that a worker reads, with no marks
  | print(file: cli.FileOrDash, Output, Sheet)
  | check(file: cli.FileOrDash)  // list what nobody marked, and exit with 1 if there's any

data Output {
  out: cli.File?,  // write to this file, and not to standard output
}

data Sheet {
  // write this hand's sheet, whichever hand the file is written for; both needs -o, and puts
  // -left and -right in that name
  hand: Hands?,
}

type Hands = left | right | both

Command is cli.Cli
Output is cli.Cli { out as "-o --out FILE" }
Sheet is cli.Cli { hand as "--hand" }

// What a command asks for, once its options are known to go together. With no `out`, the result
// goes to standard output.
type Job =
  | mirror(out: Path?)
  | print_own(out: Path?)
  | print_for(hand: Side, out: Path?)
  | print_both(out: Setting)
  | check

type BothNeedOut {}
type NoHand {}
type NotUtf8 {}
type SheetIsInput { name: Text }
type WouldOverwriteInput {}

fn main() -> u8 {
  command = cli.read<Command>(program) catch e { return cli.report(e) }
  run(command) catch failure {
    speaker = system.unquoted_line(program)  // A plain text that starts a line would be quoted.
    match failure {
      Refused(refused) => {
        for reason in refused.reasons { io.print_error(located(command.input(), "error", reason)) }
        1
      }
      NoHand(_) => {
        io.print_error(
          "{command.input().text()}: error: --hand needs to know which hand this file is "
            + `written for; declare {hand left} or {hand right}`
        )
        1
      }
      WouldOverwriteInput(_) => cli.report(cli.invalid(program, "--out is the input"))
      SheetIsInput(found) => cli.report(cli.invalid(program, "{found.name} is the input"))
      sheet_files.SheetReplaced(found) =>
        io.report(2, "{speaker}: another run replaced {found.name} at the same time")
      sheet_files.SheetsShareFile(names) =>
        io.report(2, "{speaker}: {names.left} and {names.right} lead to the same file")
      BothNeedOut(_) => cli.report(cli.invalid(program, "--hand both needs -o"))
      NotUtf8(_) => io.report(2, "{speaker}: the input isn't UTF-8 text")
      io.Error(e) => io.report(2, "{speaker}: {e}")
    }
  }
}

fn Command.input(self) -> cli.FileOrDash {
  match self {
    :mirror(file, _) | :print(file, _, _) | :check(file) => file
  }
}

fn Command.job(self) -> Job {
  match self {
    :mirror(_, output) => :mirror(output.out?.path())
    :print(_, output, asked) => match asked.hand {
      none => :print_own(output.out?.path())
      some(:left) => :print_for(:left, output.out?.path())
      some(:right) => :print_for(:right, output.out?.path())
      some(:both) => :print_both(output.out?.setting() else fail BothNeedOut {})
    }
    :check(_) => :check
  }
}

fn run(command: Command) -> u8 {
  // Instructions that are refused write nothing.
  claim before write_output(_, _) { instructions.read returned _ }
  claim before sheet_files.save_both(_, _, _) { instructions.read returned _ }
  claim never uses files except [files.read, write_output, sheet_files.save_both]
  claim never uses Stdout except [write_output]

  // Each command writes its own result, for the text that was read.
  claim before write_output(text, _) {
    any instructions.read returned marked {
      (any read_input returned input { input == marked.source }) and match command {
        :mirror(_, _) => text == marked.mirrored_text()
        :print(_, _, asked) => match asked.hand {
          none => text == sheet.text(marked)
          some(:left) => is_sheet_for(text, marked, :left)
          some(:right) => is_sheet_for(text, marked, :right)
          some(:both) => false
        }
        :check(_) => true
      }
    }
  }

  // `--hand both` saves each hand's sheet of the text that was read, and writes nothing else.
  claim before sheet_files.save_both(left_sheet, right_sheet, name) {
    command is :print(_, Output { out: some(given) }, Sheet { hand: some(:both) })
      and name == given.setting()
      and any instructions.read returned marked {
        (any read_input returned input { input == marked.source })
          and is_sheet_for(left_sheet, marked, :left)
          and is_sheet_for(right_sheet, marked, :right)
      }
  }

  claim if command is :print(_, _, Sheet { hand: some(:both) }) {
    write_output never called and if succeeds { sheet_files.save_both returned _ }
  }

  // `check` passes only if nothing is unmarked.
  claim if succeeds and command is :check(_) {
    any instructions.read returned marked { (result == 0) == unmarked.find(marked).is_empty() }
  }

  (job, file) = (command.job(), command.input())
  guard_input(job, file)

  original = instructions.read(read_input(file))
  if job is :print_for(_, _) | :print_both(_) and original.hand is none { fail NoHand {} }
  if job.uses_mirror(original.hand) {
    for warning in warnings(original, file) { io.print_error(warning) }
  }

  match job {
    :mirror(out) => write_output(original.mirrored_text(), out)
    :print_own(out) => write_output(sheet.text(original), out)
    :print_for(hand, out) => write_output(sheet_for(original, hand), out)
    :print_both(out) =>
      sheet_files.save_both(sheet_for(original, :left), sheet_for(original, :right), out)
    :check => {
      lines = warnings(original, file).map(warning => "{warning}\n")
      write_output(lines.join(""), none)
      if not lines.is_empty() { return 1 }
    }
  }

  0
}

spec fn is_sheet_for(text: Str, marked: Instructions, hand: Side) -> Bool {
  (marked.hand == hand and text == sheet.text(marked))
    or (marked.mirrored().hand == hand and text == sheet.text(marked.mirrored()))
}

fn sheet_for(original: Instructions, hand: Side) -> Text {
  if original.hand == hand { sheet.text(original) } else { sheet.text(original.mirrored()) }
}

// What nobody marked can only mislead a reader of the mirror image.
fn Job.uses_mirror(self, own_hand: Side?) -> Bool {
  match self {
    :mirror(_) | :print_both(_) => true
    :print_for(hand, _) => own_hand != hand
    :print_own(_) | :check => false
  }
}

// Fails if the job would write over the file that it reads.
fn guard_input(job: Job, input: cli.FileOrDash) {
  match job {
    :mirror(out) | :print_own(out) | :print_for(_, out) => if out is some(path)
        and is_input(path, input) {
      fail WouldOverwriteInput {}
    }
    :print_both(out) => for hand in Side.all {
      path = sheet_files.path_for(out, hand)
      if is_input(path, input) { fail SheetIsInput { name: path.display() } }
    }
    :check => {}
  }
}

fn read_input(file: cli.FileOrDash) -> Text {
  contents = io.reader_or_stdin(file.path()).read_all()
  contents.into_text() else fail NotUtf8 {}
}

// Ask before reading, since standard input no longer says what file it is after that.
fn is_input(path: Path, input: cli.FileOrDash) -> Bool {
  if input.path() is some(source) { return io.is_same_file(source, path) }
  :ok(redirected) = Stdin.stat_file() else return false
  io.stat(path) is some(existing) and existing.is_same_file(redirected)
}

fn write_output(text: Str, out: Path?) { io.save_or_print(out, add => add(text)) }

fn warnings(original: Instructions, file: cli.FileOrDash) -> List<Text> {
  unmarked.remarks(original).map(remark => located(file, "warning", remark))
}

// It's in the form that compilers use, so that an editor can jump to the place.
fn located(file: cli.FileOrDash, severity: Str, remark: Remark) -> Text {
  "{file.text()}:{remark.place.line}:{remark.place.column}: {severity}: {remark.message}"
}
