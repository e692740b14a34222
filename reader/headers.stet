// The lines that name a file and say what happens to it.

import ./cursor { Cursor }
import ./errors { Error }
import ./names { Label, parse_label }

pub data FileHeader { old_path: List<u8>, new_path: List<u8> }

// Whether a file's header comes next. Prose can begin a line with "--- " too, so the lines after it
// have to fit. A text that stops right after the names is a patch that was cut short.
pub fn starts_file(input: Cursor) -> Bool {
  if not starts_names(input) { return false }
  var ahead = input
  ahead.skip_line()
  ahead.skip_line()
  ahead.starts_with("@@") or ahead.is_done()
}

fn starts_names(input: Cursor) -> Bool {
  if not input.starts_with("--- ") { return false }
  var ahead = input
  ahead.skip_line()
  ahead.starts_with("+++ ")
}

// Reads the header that starts_file found, up to the file's first hunk.
pub fn read_header(edit input: Cursor) -> FileHeader fails Error {
  old_label = read_label(edit input, "--- ")
  new_label = read_label(edit input, "+++ ")
  FileHeader { old_path: old_label.name, new_path: new_label.name }
}

fn read_label(edit input: Cursor, mark: [u8]) -> Label fails Error {
  input.skip_prefix(mark)
  label = parse_label(input.peek()) else fail input.error(:bad_file_name)
  input.skip_line()
  label
}
