// One file's part of a patch: the commentary before it, its header and its hunks.

import ./commentary { check_after_hunk }
import ./cursor { Cursor }
import ./errors { Error, Problem }
import ./headers { read_header }
import ./hunks { Hunk, read_hunk, starts_hunk, write_hunk }

pub type File {
  // The text between the previous file and this one, such as a commit message.
  pub readonly commentary: [u8],
  // The lines before the first hunk, as they were written.
  pub readonly header: [u8],
  pub readonly old_path: List<u8>,
  pub readonly new_path: List<u8>,
  pub readonly hunks: List<Hunk>,
}

// Reads the file whose header comes next.
pub fn read_file(edit input: Cursor, commentary: [u8]) -> File fails Error {
  start = input.at
  parsed = read_header(edit input)
  header = input.since(start)
  hunks = read_hunks(edit input)
  File { commentary, header, old_path: parsed.old_path, new_path: parsed.new_path, hunks }
}

// Reads one hunk or more.
fn read_hunks(edit input: Cursor) -> List<Hunk> fails Error {
  var hunks = List<Hunk>()
  loop {
    var start = copy input
    start.skip_empty_lines()
    hunk = read_hunk(edit input)
    if hunks.last() is some(previous) and order_problem(previous, hunk) is some(problem) {
      fail start.error(problem)
    }

    hunks.push(hunk)
    if not starts_hunk(input) {
      check_after_hunk(input)
      return hunks
    }
  }
}

// Why one hunk can't come after another in the same file, or none if it can.
fn order_problem(previous: Hunk, next: Hunk) -> Problem? {
  if previous.old_range.overlaps(next.old_range) or previous.new_range.overlaps(next.new_range) {
    return :overlapping_hunks
  }

  if not previous.old_range.precedes(next.old_range) { return :hunks_out_of_order }
  if not previous.new_range.precedes(next.new_range) { return :hunks_out_of_order }
  if previous.lines.any(line => not line.has_newline) { return :hunk_after_end_of_file }
  none
}

pub fn write_file(edit out: List<u8>, file: File) {
  out.extend(file.commentary)
  out.extend(file.header)
  for hunk in file.hunks { write_hunk(edit out, hunk) }
}
