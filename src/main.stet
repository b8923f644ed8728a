// The command line. Only this module reads or writes anything.
import cli
import file_details
import io
import system { Setting }
import ./direction { Side }
import ./document { Refused, Remark }
import ./instructions { Instructions }
import ./sheet
import ./unmarked

const program = "opposite-hand"

// Rewrites marked assembly instructions for the mirror-image product.
type Command =
  | mirror(file: cli.FileOrDash, Output)  // write the marked text for the opposite hand
  // write the sheet that a worker reads, with no marks
  | print(file: cli.FileOrDash, Output, Sheet)
  | check(file: cli.FileOrDash)  // list what nobody marked, and exit with 1 if there's any

data Output {
  out: cli.File?,  // write to this file, and not to standard output
}

data Sheet {
  // write this hand's sheet, whichever hand the file is written for; both needs -o, and puts
  // -left and -right in that name
  hand: Hands?,
}

table Hands | side: Side? {
  left      | :left
  right     | :right
  both      | none
}

Command is cli.Cli
Output is cli.Cli { out as "-o --out FILE" }
Sheet is cli.Cli { hand as "--hand" }

type BothNeedOut {}
type NoHand {}
type NotUtf8 {}
type SheetIsInput { name: Text }
type SheetReplaced { name: Text }
type SheetsShareFile { left: Text, right: Text }
type WouldOverwriteInput {}

fn main() -> u8 {
  command = cli.read<Command>(program) catch e { return cli.report(e) }
  run(command) catch failure {
    match failure {
      Refused(refused) => {
        for reason in refused.reasons { io.print_error(located(command.input(), "error", reason)) }
        1
      }
      NoHand(_) => {
        io.print_error(
          "{command.input().text()}: error: --hand needs to know which hand this file is "
            + `written for; declare {hand left} or {hand right}`
        )
        1
      }
      WouldOverwriteInput(_) => cli.report(cli.invalid(program, "--out is the input"))
      SheetIsInput(found) => cli.report(cli.invalid(program, "{found.name} is the input"))
      SheetReplaced(found) =>
        io.report(2, "opposite-hand: another run replaced {found.name} at the same time")
      SheetsShareFile(names) =>
        io.report(2, "opposite-hand: {names.left} and {names.right} lead to the same file")
      BothNeedOut(_) => cli.report(cli.invalid(program, "--hand both needs -o"))
      NotUtf8(_) => io.report(2, "opposite-hand: the input isn't UTF-8 text")
      io.Error(e) => io.report(2, "opposite-hand: {e}")
    }
  }
}

fn Command.input(self) -> cli.FileOrDash {
  match self {
    :mirror(file, _) | :print(file, _, _) | :check(file) => file
  }
}

fn Command.out(self) -> Path? {
  match self {
    :mirror(_, output) | :print(_, output, _) => output.out?.path()
    :check(_) => none
  }
}

fn run(command: Command) -> u8 {
  // Instructions that are refused write nothing.
  claim before write_output(_, _) { instructions.read returned _ }
  claim before save_both_sheets(_, _, _) { instructions.read returned _ }
  claim never uses files except [files.read, write_output, save_both_sheets]
  claim never uses Stdout except [write_output]

  // Each command writes its own result, for the text that was read.
  claim before write_output(text, _) {
    any instructions.read returned marked {
      (any read_input returned input { input == marked.source }) and match command {
        :mirror(_, _) => text == marked.mirrored_text()
        :print(_, _, asked) => if asked.hand is none or asked.hand?.side == marked.hand {
          text == sheet.text(marked)
        } else {
          marked.hand is not none and text == sheet.text(marked.mirrored())
        }
        :check(_) => true
      }
    }
  }

  // `--hand both` saves each hand's sheet of the text that was read, and writes nothing else.
  claim before save_both_sheets(left_sheet, right_sheet, name) {
    command is :print(_, Output { out: some(given) }, Sheet { hand: some(:both) })
      and name == given.setting()
      and any instructions.read returned marked {
        (any read_input returned input { input == marked.source })
          and is_sheet_for(left_sheet, marked, :left)
          and is_sheet_for(right_sheet, marked, :right)
      }
  }

  claim if command is :print(_, _, Sheet { hand: some(:both) }) {
    write_output never called and if succeeds { save_both_sheets returned _ }
  }

  // `check` passes only if nothing is unmarked.
  claim if succeeds and command is :check(_) {
    any instructions.read returned marked { (result == 0) == unmarked.find(marked).is_empty() }
  }

  if command is :print(file, output, Sheet { hand: some(:both) }) {
    print_both(file, output.out else fail BothNeedOut {})
    return 0
  }

  out = command.out()
  if out is some(path) and is_input(path, command.input()) { fail WouldOverwriteInput {} }

  original = instructions.read(read_input(command.input()))
  match command {
    :mirror(file, _) => {
      warn(original, file)
      write_output(original.mirrored_text(), out)
    }
    :print(_, _, asked) if asked.hand is none or asked.hand?.side == original.hand =>
      write_output(sheet.text(original), out)
    :print(file, _, _) => {
      if original.hand is none { fail NoHand {} }
      warn(original, file)
      write_output(sheet.text(original.mirrored()), out)
    }
    :check(file) => {
      lines = warnings(original, file).map(warning => "{warning}\n")
      write_output(lines.join(""), out)
      if not lines.is_empty() { return 1 }
    }
  }

  0
}

spec fn is_sheet_for(text: Str, marked: Instructions, hand: Side) -> Bool {
  (marked.hand == hand and text == sheet.text(marked))
    or (marked.mirrored().hand == hand and text == sheet.text(marked.mirrored()))
}

fn print_both(file: cli.FileOrDash, out: cli.File) {
  for hand in Side.all {
    path = sheet_path(out.setting(), hand)
    if is_input(path, file) { fail SheetIsInput { name: path.display() } }
  }

  original = instructions.read(read_input(file))
  own_hand = original.hand else fail NoHand {}
  warn(original, file)

  (own, other) = (sheet.text(original), sheet.text(original.mirrored()))
  match own_hand {
    :left => save_both_sheets(own, other, out.setting())
    :right => save_both_sheets(other, own, out.setting())
  }
}

fn save_both_sheets(left_sheet: Str, right_sheet: Str, out: Setting) {
  // Each sheet is saved under its own hand's name, and no other file is changed.
  claim io.save.calls.size <= 2
  claim never uses files except [files.read, io.lock, io.save]
  claim before io.save(path, contents, _) {
    (path == sheet_path(out, :left) and contents == left_sheet.bytes)
      or (path == sheet_path(out, :right) and contents == right_sheet.bytes)
  }

  claim if succeeds {
    (any io.save(path, contents, _) returned _ {
      path == sheet_path(out, :left) and contents == left_sheet.bytes
    })
      and any io.save(path, contents, _) returned _ {
        path == sheet_path(out, :right) and contents == right_sheet.bytes
      }
  }

  (left, right) = (sheet_path(out, :left), sheet_path(out, :right))
  if lead_to_one_file(left, right) {
    fail SheetsShareFile { left: left.display(), right: right.display() }
  }

  // Two runs at once could otherwise both succeed, and leave a sheet from each one's text.
  _locks = lock_folders_of([left, right])
  io.save(left, left_sheet)
  io.save(right, right_sheet)

  // If a run had no lock, the one that saves last finds out here that the sheets are mixed.
  if was_replaced(left, left_sheet) { fail SheetReplaced { name: left.display() } }
}

// It locks the folders that the files are really in. Every run takes them in the same order,
// whatever it calls them, so that no two can wait for each other.
fn lock_folders_of(files: [Path]) -> List<io.Lock> {
  var folders = files.map(file => (folder_id(file), file))
  folders.sort_by(((id, _)) => id)
  folders.dedup_by(((id, _)) => id)
  folders.filter_map(((_, file)) => lock_folder_of(file))
}

fn folder_id(file: Path) -> (Int, Int) {
  folder = io.stat(folder_of(file)) else fail io.error(file, :missing)
  (folder.device, folder.inode)
}

// It's none if the folder can't be locked, since it may still be possible to save files there.
fn lock_folder_of(file: Path) -> io.Lock? {
  io.lock("{folder_of(file)}/") catch e {
    if e.reason is :unsupported | :denied { return none }
    fail io.error(file, e.reason)
  }
}

fn folder_of(file: Path) -> Path { file_details.resolve_link(file).parent() else "." }

// There's no telling for a device such as /dev/null, or a file that the user may only write.
fn was_replaced(file: Path, saved: Str) -> Bool {
  if io.stat(file) is some(found) and found.kind != :file { return false }
  contents = io.read(file) catch io.Error { reason: :denied, .. } { return false }
  contents != saved.bytes
}

// `io.is_same_file` would miss a link to a file that isn't there yet. It would also refuse two hard
// links, which saving makes into separate files.
fn lead_to_one_file(first: Path, second: Path) -> Bool {
  (one, other) = (file_details.resolve_link(first), file_details.resolve_link(second))
  io.is_within(one, other) and io.is_within(other, one)
}

fn sheet_path(out: Setting, hand: Side) -> Path { "{sheet_name(out, hand)}" }

// The hand goes before the last full stop after the last slash, or else at the end.
fn sheet_name(out: Setting, hand: Side) -> Setting {
  suffix: Setting = if hand == :left { "-left" } else { "-right" }
  parts = out.split_settings(".")
  [first, .., extension] = parts else return "{out}{suffix}"
  if extension.has('/') { return "{out}{suffix}" }

  var stem = first
  for part in parts[1..parts.size - 1] { stem = "{stem}.{part}" }
  "{stem}{suffix}.{extension}"
}

fn read_input(file: cli.FileOrDash) -> Text {
  contents = io.reader_or_stdin(file.path()).read_all()
  contents.into_text() else fail NotUtf8 {}
}

// Ask before reading, since standard input no longer says what file it is after that.
fn is_input(path: Path, input: cli.FileOrDash) -> Bool {
  if input.path() is some(source) { return io.is_same_file(source, path) }
  :ok(redirected) = Stdin.stat_file() else return false
  io.stat(path) is some(existing) and existing.is_same_file(redirected)
}

fn write_output(text: Str, out: Path?) { io.save_or_print(out, add => add(text)) }

fn warn(original: Instructions, file: cli.FileOrDash) {
  for warning in warnings(original, file) { io.print_error(warning) }
}

fn warnings(original: Instructions, file: cli.FileOrDash) -> List<Text> {
  unmarked.remarks(original).map(remark => located(file, "warning", remark))
}

// It's in the form that compilers use, so that an editor can jump to the place.
fn located(file: cli.FileOrDash, severity: Str, remark: Remark) -> Text {
  "{file.text()}:{remark.place.line}:{remark.place.column}: {severity}: {remark.message}"
}
