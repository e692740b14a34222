// The lines that name a file and say what happens to it.

import ./changes { ChangeKind }
import ./cursor { Cursor, line_after }
import ./errors { Error, Problem }
import ./git { GitHeader, read_git_header, starts_git_field }
import ./git_line { git_mark }
import ./git_paths { git_paths, with_whole_names }
import ./labels { Label, Labels, parse_label }
import ./landmarks {
  continues_git_header, has_passed, is_between_lines, is_first_column, lacks_new_file_mode,
  pass_line,
}
import ./prefixes { Paths, without_usual_prefixes }
import ./ranges { HunkHeader, Range, parse_hunk_header }

pub data FileHeader {
  kind: ChangeKind,
  paths: Paths,
  // Git leaves out the "--- " and "+++ " lines, and the hunks, if no line changes.
  has_hunks: Bool = true,
  old_mode: Int? = none,
  new_mode: Int? = none,
  is_binary: Bool = false,
}

// Whether a file's header comes next. Prose can begin like one, so the lines after the first have
// to fit too. A text that stops right after the names is a patch that was cut short.
pub fn starts_file(input: Cursor) -> Bool {
  claim if input.starts_with("diff --git ") {
    result == continues_git_header(input.text, line_after(input.text, input.at))
  }

  var ahead = input
  if input.starts_with(git_mark) {
    ahead.skip_line()
    return starts_git_field(ahead) or starts_labels(ahead)
  }

  ahead = at_new_label(input) else return false
  ahead.skip_line()
  ahead.starts_with("@@") or ahead.is_done()
}

fn starts_labels(input: Cursor) -> Bool { at_new_label(input) is not none }

// If a file's two labels come next, returns a cursor at the second.
inline fn at_new_label(input: Cursor) -> Cursor? {
  if not input.starts_with("--- ") { return none }
  var ahead = input
  ahead.skip_line()
  if ahead.starts_with("+++ ") { ahead } else { none }
}

// Reads the header that starts_file found, up to the file's first hunk.
pub fn read_header(edit input: Cursor) -> FileHeader fails Error {
  spec is_git = (old input).starts_with(git_mark)
  spec is_counted = is_git and is_first_column(old input.text, old input.at)

  proved require starts_file(input)
  claim input.follows(old input)
  claim if succeeds {
    has_passed(input, old input, git_files: Int(is_counted), hunks: 0) and is_between_lines(input)
  }

  claim if succeeds {
    header = input.text[old input.at..input.at]
    if is_git {
      header.starts_with("diff --git ")
    } else {
      header.starts_with("--- ") and result.has_hunks
    }
  }

  claim if succeeds and result.kind == :created_in_part {
    is_git and lacks_new_file_mode(input.text, old input.at, input.at)
  }

  claim if succeeds and not (old input).is_done() { input.at > old input.at }

  start = input
  if not input.starts_with(git_mark) {
    labels = read_labels(edit input)
    return plain_file_header(labels, parse_hunk_header(input.peek()))
      else fail start.error(:conflicting_header)
  }

  git = read_git_header(edit input)
  labels = if not git.is_binary and starts_labels(input) {
    with_whole_names(read_labels(edit input), git.line)
  } else {
    none
  }

  git_file_header(git, labels) catch problem { fail start.error(problem) }
}

fn read_labels(edit input: Cursor) -> Labels fails Error {
  proved require starts_labels(input)
  claim input.follows(old input)
  claim if succeeds {
    has_passed(input, old input, git_files: 0, hunks: 0)
      and is_between_lines(input)
      and input.at > old input.at
      and lacks_new_file_mode(input.text, old input.at, input.at)
  }

  old_label = read_label(edit input, "--- ")
  Labels { old_label, new_label: read_label(edit input, "+++ ") }
}

fn read_label(edit input: Cursor, mark: [u8]) -> Label fails Error {
  proved require (mark == "--- " or mark == "+++ ") and input.starts_with(mark)
  claim input.follows(old input)
  claim if succeeds {
    has_passed(input, old input, git_files: 0, hunks: 0)
      and input.at == line_after(input.text, old input.at)
  }

  input.skip_prefix(mark)
  label = parse_label(input.peek()) else fail input.error(:bad_file_name)
  input.skip_line()
  proof pass_line(input, old input)
  label
}

// Returns none if neither version of the file exists.
fn plain_file_header(labels: Labels, first_hunk: HunkHeader?) -> FileHeader? {
  Labels { old_label, new_label } = labels
  nothing = Range { start: 0, count: 0 }
  is_created = is_absent(old_label, new_label, is_empty: first_hunk?.old_range == nothing)
  is_deleted = is_absent(new_label, old_label, is_empty: first_hunk?.new_range == nothing)
  kind: ChangeKind = match (is_created, is_deleted) {
    (false, false) => :modified
    (true, false) => if old_label.is_missing() { :created } else { :created_by_date }
    (false, true) => if new_label.is_missing() { :deleted } else { :deleted_by_date }
    (true, true) => return none
  }

  FileHeader { kind, paths: without_usual_prefixes(old_label.name, new_label.name) }
}

// `diff -N` dates a missing file at the epoch. A real file can have that date too, so it only
// counts if this version has no lines and the other has a different date.
fn is_absent(label: Label, other: Label, is_empty: Bool) -> Bool {
  label.is_missing() or (is_empty and label.is_at_epoch() and not other.is_at_epoch())
}

fn git_file_header(git: GitHeader, labels: Labels?) -> FileHeader fails Problem {
  paths = git_paths(git, labels)
  kind = git_kind(git, labels) else fail Problem.conflicting_header
  FileHeader {
    kind,
    paths,
    has_hunks: labels is not none,
    old_mode: git.old_mode
      else if kind is :created | :created_in_part { none } else { git.index_mode },
    new_mode: git.new_mode else if kind is :deleted { none } else { git.index_mode },
    is_binary: git.is_binary,
  }
}

// Returns none if the header gives two kinds.
fn git_kind(git: GitHeader, labels: Labels?) -> ChangeKind? {
  is_created = git.is_created or labels?.old_label.is_missing() == true
  is_deleted = git.is_deleted or labels?.new_label.is_missing() == true
  match (is_created, is_deleted, git.is_renamed, git.is_copied) {
    (false, false, false, false) => :modified
    (true, false, false, false) => if git.is_created { :created } else { :created_in_part }
    (false, true, false, false) => :deleted
    (false, false, true, false) => :renamed
    (false, false, false, true) => :copied
    else => none
  }
}
