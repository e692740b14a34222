// The lines that name a file and say what happens to it.

import ./cursor { Cursor }
import ./errors { Error }
import ./names { Label, parse_label, without_usual_prefixes }
import ./ranges { HunkHeader, Range, parse_hunk_header }

// What the patch does with a file. Paths are unquoted, and have lost prefixes such as a/ and b/.
// They're whatever the patch says, so they may be absolute or contain "..".
pub type FileChange =
  | created(path: List<u8>)
  | deleted(path: List<u8>)
  // The paths differ if the patch compares two names, such as x.orig and x.
  | modified(old_path: List<u8>, new_path: List<u8>)

pub data FileHeader { change: FileChange }

// Whether a file's header comes next. Prose can begin a line with "--- " too, so the lines after it
// have to fit. A text that stops right after the names is a patch that was cut short.
pub fn starts_file(input: Cursor) -> Bool {
  if not starts_names(input) { return false }
  var ahead = input
  ahead.skip_line()
  ahead.skip_line()
  ahead.starts_with("@@") or ahead.is_done()
}

fn starts_names(input: Cursor) -> Bool {
  if not input.starts_with("--- ") { return false }
  var ahead = input
  ahead.skip_line()
  ahead.starts_with("+++ ")
}

// Reads the header that starts_file found, up to the file's first hunk.
pub fn read_header(edit input: Cursor) -> FileHeader fails Error {
  start = input
  old_label = read_label(edit input, "--- ")
  new_label = read_label(edit input, "+++ ")
  change = plain_change(old_label, new_label, parse_hunk_header(input.peek()))
    else fail start.error(:conflicting_header)

  FileHeader { change }
}

// Returns none if neither version of the file exists.
fn plain_change(old_label: Label, new_label: Label, first_hunk: HunkHeader?) -> FileChange? {
  nothing = Range { start: 0, count: 0 }
  is_created = is_absent(old_label, new_label, is_empty: first_hunk?.old_range == nothing)
  is_deleted = is_absent(new_label, old_label, is_empty: first_hunk?.new_range == nothing)
  (old_path, new_path) = without_usual_prefixes(old_label.name, new_label.name)
  match (is_created, is_deleted) {
    (true, true) => none
    (true, false) => :created(new_path)
    (false, true) => :deleted(old_path)
    (false, false) => :modified(old_path, new_path)
  }
}

// `diff -N` dates a missing file at the epoch. A real file can have that date too, so it only
// counts if this version has no lines and the other has a different date.
fn is_absent(label: Label, other: Label, is_empty: Bool) -> Bool {
  label.names_no_file() or (is_empty and label.is_at_epoch() and not other.is_at_epoch())
}

fn read_label(edit input: Cursor, mark: [u8]) -> Label fails Error {
  input.skip_prefix(mark)
  label = parse_label(input.peek()) else fail input.error(:bad_file_name)
  input.skip_line()
  label
}
