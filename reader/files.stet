// One file's part of a patch: the commentary before it, its header and its hunks.

import ./changes { ChangeKind, FileChange, file_change }
import ./commentary { check_after_hunk }
import ./cursor { Cursor }
import ./errors { Error, Problem }
import ./headers { FileHeader, read_header, starts_file }
import ./hidden { hides_nothing, puts_header_after_nul }
import ./hunks { Hunk, Line, hunk_bytes, read_hunk, starts_hunk, write_hunk }
import ./landmarks { has_passed, is_between_lines, is_first_column, lacks_new_file_mode }

pub type File {
  // The text between the previous file and this one, such as a commit message.
  pub readonly commentary: [u8],
  // The lines before the first hunk, as they were written.
  pub readonly header: [u8],
  pub readonly change: FileChange,
  // Git's modes, such as 0o100644, if the header gives them.
  pub readonly old_mode: Int?,
  pub readonly new_mode: Int?,
  // A binary file has no hunks. Any data that git wrote for it is in the header, still encoded.
  pub readonly is_binary: Bool,
  // This is empty if no line changes, as when only the mode does.
  pub readonly hunks: List<Hunk>,
}
  claim @header.starts_with("diff --git ") or (@header.starts_with("--- ") and @hunks.size > 0)
  claim are_in_order(@hunks)
  claim is_whole_if_needed(@change, @hunks, may_create_in_part: allows_part(@header))
  claim only_last_ends_file(@hunks)

// The file's path before the patch, or none if it's created.
pub fn File.old_path(self) -> [u8]? {
  match @change {
    :created(_) => none
    :deleted(path) | :modified(path, _) | :renamed(path, _) | :copied(path, _) => path
  }
}

// The file's path after the patch, or none if it's deleted.
pub fn File.new_path(self) -> [u8]? {
  match @change {
    :deleted(_) => none
    :created(path) | :modified(_, path) | :renamed(_, path) | :copied(_, path) => path
  }
}

// The path to show for the file, which is the new one unless it's deleted.
pub fn File.path(self) -> [u8] {
  match @change {
    :created(path) | :deleted(path) | :modified(_, path) | :renamed(_, path) | :copied(_, path) =>
      path
  }
}

// The new file's numbers for the lines that the patch adds, in rising order.
pub fn File.added_lines(self) -> List<Int> {
  claim result == @hunks.flat_map(hunk => hunk.lines.filter_map(added_number))
  claim never panics
  claim terminates

  var numbers = List<Int>()
  for hunk in @hunks {
    for line in hunk.lines {
      if line.change is :added(number) { numbers.push(number) }
    }
  }

  numbers
}

// The old file's numbers for the lines that the patch removes, in rising order.
pub fn File.removed_lines(self) -> List<Int> {
  claim result == @hunks.flat_map(hunk => hunk.lines.filter_map(removed_number))
  claim never panics
  claim terminates

  var numbers = List<Int>()
  for hunk in @hunks {
    for line in hunk.lines {
      if line.change is :removed(number) { numbers.push(number) }
    }
  }

  numbers
}

// Reads the file whose header comes next.
pub fn read_file(edit input: Cursor, commentary: [u8]) -> File fails Error {
  proved require starts_file(input)
  proved require is_first_column(input.text, input.at) == not puts_header_after_nul(commentary)
  claim if succeeds {
    has_passed(
      input,
      old input,
      git_files: Int(is_git_in_first_column(result)),
      hunks: result.hunks.size,
    ) and is_between_lines(input)
  }

  claim if succeeds {
    input.follows(old input)
      and file_bytes(result) == commentary + input.text[old input.at..input.at]
  }

  claim if succeeds and not (old input).is_done() { input.at > old input.at }

  start = input.at
  parsed = read_header(edit input)
  header = input.since(start)
  hunks = if parsed.has_hunks { read_hunks(edit input, parsed) } else { [] }
  File {
    commentary,
    header,
    change: file_change(parsed.kind.with_hunks(hunks.size), parsed.paths),
    old_mode: parsed.old_mode,
    new_mode: parsed.new_mode,
    is_binary: parsed.is_binary,
    hunks,
  }
}

// Reads one hunk or more.
fn read_hunks(edit input: Cursor, header: FileHeader) -> List<Hunk> fails Error {
  from input
  proved require is_between_lines(input)
  claim if succeeds {
    has_passed(input, old input, git_files: 0, hunks: result.size) and is_between_lines(input)
  }

  claim if succeeds { result.size > 0 and are_in_order(result) }
  claim if succeeds {
    change = file_change(header.kind.with_hunks(result.size), header.paths)
    is_whole_if_needed(change, result, may_create_in_part: header.kind == :created_in_part)
  }

  claim if succeeds { only_last_ends_file(result) }
  claim if succeeds { input.has_read(old input, result.flat_map(hunk_bytes)) }

  var hunks = List<Hunk>()
  loop {
    // Each hunk is only compared with the last, which is enough since the others precede that one.
    invariant are_in_order(hunks)

    var start = copy input
    start.skip_empty_lines()
    hunk = read_hunk(edit input)
    kind = header.kind.with_hunks(hunks.size + 1)
    if not can_have(kind, hunk) { fail start.error(:lines_in_absent_file) }
    if hunks.last() is some(previous) and order_problem(previous, hunk) is some(problem) {
      fail start.error(problem)
    }

    if leaves_gap(kind, hunks, hunk) { fail start.error(:gap_in_whole_file) }
    hunks.push(hunk)
    if not starts_hunk(input) {
      check_after_hunk(input)
      return hunks
    }
  }
}

fn can_have(kind: ChangeKind, hunk: Hunk) -> Bool {
  match kind {
    :created | :created_in_part | :created_by_date => hunk.old_range.count == 0
    :deleted | :deleted_by_date => hunk.new_range.count == 0
    :modified | :renamed | :copied => true
  }
}

// A file that's given whole has no lines but those in its hunks, so the numbers after a gap would
// be false. The start on the missing side numbers no line, and tools differ on it.
fn leaves_gap(kind: ChangeKind, earlier: [Hunk], hunk: Hunk) -> Bool {
  match kind {
    :created | :created_by_date =>
      hunk.new_range.first() != (earlier.last()?.new_range.end() else 1)
    :deleted | :deleted_by_date =>
      hunk.old_range.first() != (earlier.last()?.old_range.end() else 1)
    :created_in_part | :modified | :renamed | :copied => false
  }
}

// Why one hunk can't come after another in the same file, or none if it can.
fn order_problem(previous: Hunk, next: Hunk) -> Problem? {
  // Hunks that are in order are never refused for it.
  claim (result is none)
    == (are_in_order([previous, next]) and every line in previous.lines { line.has_newline })

  if previous.old_range.overlaps(next.old_range) or previous.new_range.overlaps(next.new_range) {
    return :overlapping_hunks
  }

  if not previous.old_range.precedes(next.old_range) { return :hunks_out_of_order }
  if not previous.new_range.precedes(next.new_range) { return :hunks_out_of_order }
  if previous.lines.any(line => not line.has_newline) { return :hunk_after_end_of_file }
  none
}

pub fn write_file(edit out: List<u8>, file: File) {
  claim out == old out + file_bytes(file)

  out.extend(file.commentary)
  out.extend(file.header)
  for hunk in file.hunks { write_hunk(edit out, hunk) }
}

// The claims above are written in terms of these definitions.

pub spec fn file_bytes(file: File) -> List<u8> {
  file.commentary + file.header + file.hunks.flat_map(hunk_bytes)
}

// The files are those that the text begins with.
pub spec fn commentaries_hide_nothing(text: [u8], files: [File]) -> Bool {
  last = files.last() else return true
  earlier = files[..files.size - 1]
  start = earlier.flat_map(file_bytes).size
  commentaries_hide_nothing(text, earlier)
    and hides_nothing(text, start, start + last.commentary.size)
}

pub spec fn added_number(line: Line) -> Int? {
  if line.change is :added(number) { number } else { none }
}

pub spec fn removed_number(line: Line) -> Int? {
  if line.change is :removed(number) { number } else { none }
}

pub spec fn is_git_in_first_column(file: File) -> Bool {
  file.header.starts_with("diff --git ") and not puts_header_after_nul(file.commentary)
}

spec fn are_in_order(hunks: [Hunk]) -> Bool {
  every j, later in hunks {
    every i in 0..j {
      hunks[i].old_range.precedes(later.old_range) and hunks[i].new_range.precedes(later.new_range)
    }
  }
}

spec fn only_last_ends_file(hunks: [Hunk]) -> Bool {
  every i in 0..hunks.size - 1 {
    every line in hunks[i].lines { line.has_newline }
  }
}

// Whether a created file with this header may be given in part, as `git log -L` gives one.
pub spec fn allows_part(header: [u8]) -> Bool {
  header.starts_with("diff --git ") and lacks_new_file_mode(header, 0, header.size)
}

// The hunks of a file that's created or deleted are all one way. Unless it may be given in part,
// they run on from its first line.
spec fn is_whole_if_needed(change: FileChange, hunks: [Hunk], may_create_in_part: Bool) -> Bool {
  every i, hunk in hunks {
    match change {
      :created(_) if may_create_in_part => hunk.old_range.count == 0
      :created(_) => hunk.old_range.count == 0
        and hunk.new_range.first() == if i == 0 { 1 } else { hunks[i - 1].new_range.end() }
      :deleted(_) => hunk.new_range.count == 0
        and hunk.old_range.first() == if i == 0 { 1 } else { hunks[i - 1].old_range.end() }
      else => true
    }
  }
}
