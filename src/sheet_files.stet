// Names and saves the two files of `--hand both`, whatever links lead to them and whichever other
// runs write them. It's given finished sheets, and knows nothing of marks.
import file_details
import io
import system { Setting }
import ./direction { Side }

pub data SheetReplaced { name: Text }
pub data SheetsShareFile { left: Text, right: Text }

pub fn save_both(left_sheet: Str, right_sheet: Str, out: Setting) {
  // Each sheet is saved under its own hand's name, and no other file is changed.
  claim io.save.calls.size <= 2
  claim never uses files except [files.read, io.lock, io.save]
  claim before io.save(path, contents, _) {
    (path == path_for(out, :left) and contents == left_sheet.bytes)
      or (path == path_for(out, :right) and contents == right_sheet.bytes)
  }

  claim if succeeds {
    (any io.save(path, contents, _) returned _ {
      path == path_for(out, :left) and contents == left_sheet.bytes
    })
      and any io.save(path, contents, _) returned _ {
        path == path_for(out, :right) and contents == right_sheet.bytes
      }
  }

  (left, right) = (path_for(out, :left), path_for(out, :right))
  if lead_to_one_file(left, right) {
    fail SheetsShareFile { left: left.display(), right: right.display() }
  }

  // Two runs at once could otherwise both succeed, and leave a sheet from each one's text.
  _locks = lock_folders_of([left, right])
  io.save(left, left_sheet)
  io.save(right, right_sheet)

  // If a run had no lock, the one that saves last finds out here that the sheets are mixed.
  if was_replaced(left, left_sheet) { fail SheetReplaced { name: left.display() } }
}

// It locks the folders that the files are really in. Every run takes them in the same order,
// whatever it calls them, so that no two can wait for each other.
fn lock_folders_of(files: [Path]) -> List<io.Lock> {
  var folders = files.map(file => (folder_id(file), file))
  folders.sort_by(((id, _)) => id)
  folders.dedup_by(((id, _)) => id)
  folders.filter_map(((_, file)) => lock_folder_of(file))
}

fn folder_id(file: Path) -> (Int, Int) {
  folder = io.stat(folder_of(file)) else fail io.error(file, :missing)
  (folder.device, folder.inode)
}

// It's none if the folder can't be locked, since it may still be possible to save files there.
fn lock_folder_of(file: Path) -> io.Lock? {
  io.lock("{folder_of(file)}/") catch e {
    if e.reason is :unsupported | :denied { return none }
    fail io.error(file, e.reason)
  }
}

fn folder_of(file: Path) -> Path { file_details.resolve_link(file).parent() else "." }

// There's no telling for a device such as /dev/null, or a file that the user may only write.
fn was_replaced(file: Path, saved: Str) -> Bool {
  if io.stat(file) is some(found) and found.kind != :file { return false }
  contents = io.read(file) catch io.Error { reason: :denied, .. } { return false }
  contents != saved.bytes
}

// `io.is_same_file` would miss a link to a file that isn't there yet. It would also refuse two hard
// links, which saving makes into separate files.
fn lead_to_one_file(first: Path, second: Path) -> Bool {
  (one, other) = (file_details.resolve_link(first), file_details.resolve_link(second))
  io.is_within(one, other) and io.is_within(other, one)
}

pub fn path_for(out: Setting, hand: Side) -> Path { "{name_for(out, hand)}" }

// The hand goes before the last full stop after the last slash, or else at the end.
fn name_for(out: Setting, hand: Side) -> Setting {
  suffix: Setting = if hand == :left { "-left" } else { "-right" }
  parts = out.split_settings(".")
  [first, .., extension] = parts else return "{out}{suffix}"
  if extension.has('/') { return "{out}{suffix}" }

  var stem = first
  for part in parts[1..parts.size - 1] { stem = "{stem}.{part}" }
  "{stem}{suffix}.{extension}"
}
