// The lines that name a file and say what happens to it.

import ./cursor { Cursor, line_after }
import ./errors { Error, Problem }
import ./git { GitHeader, git_mark, read_git_header, starts_git_field }
import ./git_paths { git_paths, with_whole_names }
import ./labels { Label, Labels, parse_label }
import ./landmarks {
  continues_git_header, has_passed, is_between_lines, is_first_column, lacks_new_file_mode,
  pass_line,
}
import ./prefixes { Paths, without_usual_prefixes }
import ./ranges { HunkHeader, Range, parse_hunk_header }

// What the patch does with a file. Paths are unquoted, and have lost prefixes such as a/ and b/.
// They're whatever the patch says, so they may be absolute or contain "..".
pub type FileChange =
  | created(path: List<u8>)
  | deleted(path: List<u8>)
  // The paths differ if the patch compares two names, such as x.orig and x.
  | modified(old_path: List<u8>, new_path: List<u8>)
  // A file that's renamed or copied may have hunks too.
  | renamed(old_path: List<u8>, new_path: List<u8>)
  | copied(old_path: List<u8>, new_path: List<u8>)

pub data FileHeader {
  change: FileChange,
  // Git leaves out the "--- " and "+++ " lines, and the hunks, if no line changes.
  has_hunks: Bool = true,
  old_mode: Int? = none,
  new_mode: Int? = none,
  is_binary: Bool = false,
  // `git log -L` gives just some lines of a file that's created, and has no "new file mode" line.
  may_create_in_part: Bool = false,
  // The file's paths, if only a date says that it's created or deleted.
  paths_if_guessed: Paths? = none,
}

// `diff -N` writes a missing file as one hunk, so a second shows that the date was a real file's.
pub fn FileHeader.note_another_hunk(edit self) {
  if @paths_if_guessed.take() is some(paths) { @change = :modified(paths.old_path, paths.new_path) }
}

// Whether a file's header comes next. Prose can begin like one, so the lines after the first have
// to fit too. A text that stops right after the names is a patch that was cut short.
pub fn starts_file(input: Cursor) -> Bool {
  claim if input.starts_with("diff --git ") {
    result == continues_git_header(input.text, line_after(input.text, input.at))
  }

  var ahead = input
  if input.starts_with(git_mark) {
    ahead.skip_line()
    return starts_git_field(ahead) or starts_labels(ahead)
  }

  if not starts_labels(input) { return false }
  ahead.skip_line()
  ahead.skip_line()
  ahead.starts_with("@@") or ahead.is_done()
}

fn starts_labels(input: Cursor) -> Bool {
  if not input.starts_with("--- ") { return false }
  var ahead = input
  ahead.skip_line()
  ahead.starts_with("+++ ")
}

// Reads the header that starts_file found, up to the file's first hunk.
pub fn read_header(edit input: Cursor) -> FileHeader fails Error {
  spec is_git = (old input).starts_with(git_mark)
  spec is_counted = is_git and is_first_column(old input.text, old input.at)

  proved require starts_file(input)
  claim input.follows(old input)
  claim if succeeds {
    has_passed(input, old input, git_files: Int(is_counted), hunks: 0) and is_between_lines(input)
  }

  claim if succeeds {
    header = input.text[old input.at..input.at]
    if is_git {
      header.starts_with("diff --git ")
    } else {
      header.starts_with("--- ") and result.has_hunks
    }
  }

  claim if succeeds and result.has_hunks and result.may_create_in_part {
    is_git and lacks_new_file_mode(input.text, old input.at, input.at)
  }

  claim if succeeds and not (old input).is_done() { input.at > old input.at }

  start = input
  if not input.starts_with(git_mark) {
    labels = read_labels(edit input)
    return plain_header(labels, parse_hunk_header(input.peek()))
      else fail start.error(:conflicting_header)
  }

  git = read_git_header(edit input)
  labels = if not git.is_binary and starts_labels(input) {
    with_whole_names(read_labels(edit input), git.line)
  } else {
    none
  }

  change = git_change(git, labels) catch problem { fail start.error(problem) }
  FileHeader {
    old_mode: git.old_mode else if change is :created(_) { none } else { git.index_mode },
    new_mode: git.new_mode else if change is :deleted(_) { none } else { git.index_mode },
    change,
    has_hunks: labels is not none,
    is_binary: git.is_binary,
    may_create_in_part: not git.is_created,
  }
}

fn read_labels(edit input: Cursor) -> Labels fails Error {
  proved require starts_labels(input)
  claim input.follows(old input)
  claim if succeeds {
    has_passed(input, old input, git_files: 0, hunks: 0)
      and is_between_lines(input)
      and input.at > old input.at
      and lacks_new_file_mode(input.text, old input.at, input.at)
  }

  old_label = read_label(edit input, "--- ")
  Labels { old_label, new_label: read_label(edit input, "+++ ") }
}

fn read_label(edit input: Cursor, mark: [u8]) -> Label fails Error {
  proved require (mark == "--- " or mark == "+++ ") and input.starts_with(mark)
  claim input.follows(old input)
  claim if succeeds {
    has_passed(input, old input, git_files: 0, hunks: 0)
      and input.at == line_after(input.text, old input.at)
  }

  input.skip_prefix(mark)
  label = parse_label(input.peek()) else fail input.error(:bad_file_name)
  input.skip_line()
  proof pass_line(input, old input)
  label
}

// Returns none if neither version of the file exists.
fn change_of(take paths: Paths, is_created: Bool, is_deleted: Bool) -> FileChange? {
  match (is_created, is_deleted) {
    (true, true) => none
    (true, false) => :created(paths.new_path)
    (false, true) => :deleted(paths.old_path)
    (false, false) => :modified(paths.old_path, paths.new_path)
  }
}

fn plain_header(labels: Labels, first_hunk: HunkHeader?) -> FileHeader? {
  Labels { old_label, new_label } = labels
  nothing = Range { start: 0, count: 0 }
  is_created = is_absent(old_label, new_label, is_empty: first_hunk?.old_range == nothing)
  is_deleted = is_absent(new_label, old_label, is_empty: first_hunk?.new_range == nothing)
  is_guessed =
    (is_created and not old_label.is_missing()) or (is_deleted and not new_label.is_missing())
  paths = without_usual_prefixes(old_label.name, new_label.name)
  paths_if_guessed: Paths? = if is_guessed { paths } else { none }
  FileHeader { change: try change_of(paths, is_created, is_deleted), paths_if_guessed }
}

// `diff -N` dates a missing file at the epoch. A real file can have that date too, so it only
// counts if this version has no lines and the other has a different date.
fn is_absent(label: Label, other: Label, is_empty: Bool) -> Bool {
  label.is_missing() or (is_empty and label.is_at_epoch() and not other.is_at_epoch())
}

fn git_change(git: GitHeader, labels: Labels?) -> FileChange fails Problem {
  paths = git_paths(git, labels)
  is_created = git.is_created or labels?.old_label.is_missing() == true
  is_deleted = git.is_deleted or labels?.new_label.is_missing() == true
  if not git.is_renamed and not git.is_copied {
    return change_of(paths, is_created, is_deleted) else fail Problem.conflicting_header
  }

  if is_created or is_deleted or (git.is_renamed and git.is_copied) {
    fail Problem.conflicting_header
  }

  if git.is_renamed {
    :renamed(paths.old_path, paths.new_path)
  } else {
    :copied(paths.old_path, paths.new_path)
  }
}
