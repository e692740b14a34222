// One file's part of a patch: the commentary before it, its header and its hunks.

import ./cursor { Cursor }
import ./errors { Error }
import ./headers { read_header, starts_file }
import ./hunks { Hunk, read_hunk, write_hunk }

pub type File {
  // The text between the previous file and this one, such as a commit message.
  pub readonly commentary: [u8],
  // The lines before the first hunk, as they were written.
  pub readonly header: [u8],
  pub readonly old_path: List<u8>,
  pub readonly new_path: List<u8>,
  pub readonly hunks: List<Hunk>,
}

// Reads up to the next file's header, or to the end of the text.
pub fn read_commentary(edit input: Cursor) -> [u8] {
  start = input.at
  while not input.is_done() and not starts_file(input) { input.skip_line() }
  input.since(start)
}

// Reads the file whose header comes next.
pub fn read_file(edit input: Cursor, commentary: [u8]) -> File fails Error {
  start = input.at
  parsed = read_header(edit input)
  header = input.since(start)
  hunks = read_hunks(edit input)
  File { commentary, header, old_path: parsed.old_path, new_path: parsed.new_path, hunks }
}

// Reads one hunk or more.
fn read_hunks(edit input: Cursor) -> List<Hunk> fails Error {
  var hunks = List<Hunk>()
  loop {
    hunks.push(read_hunk(edit input))
    if not input.starts_with("@@") { return hunks }
  }
}

pub fn write_file(edit out: List<u8>, file: File) {
  out.extend(file.commentary)
  out.extend(file.header)
  for hunk in file.hunks { write_hunk(edit out, hunk) }
}
