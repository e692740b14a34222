// The lines that git puts above a file's names. For some changes they're all that there is.

import ./colors { starts_colored_diff }
import ./cursor { Cursor, line_after }
import ./errors { Error }
import ./git_line { git_mark }
import ./landmarks {
  continues_git_header, has_passed, is_between_lines, is_first_column, lacks_new_file_mode,
  pass_line, pass_without_spaces,
}
import ./quoting { parse_name }

pub data GitHeader {
  // The rest of the "diff --git" line, whose two names can't always be told apart.
  line: [u8],
  old_mode: Int? = none,
  new_mode: Int? = none,
  // A mode that doesn't change follows the two hashes on the "index" line.
  index_mode: Int? = none,
  // The rest of the last "index" line, such as "e69de29..0000000".
  index: [u8]? = none,
  is_created: Bool = false,
  is_deleted: Bool = false,
  is_renamed: Bool = false,
  is_copied: Bool = false,
  is_binary: Bool = false,
  // The paths of a rename or a copy, which have no prefixes, and lack a submodule's folder.
  source: List<u8>? = none,
  target: List<u8>? = none,
}

// Whether it has a mode line, and not just the mode on its "index" line.
pub fn GitHeader.has_own_mode(self) -> Bool { @old_mode is not none or @new_mode is not none }

// An empty file's hash, by SHA-1 and by SHA-256.
const empty_hashes: List<Text> = [
  "e69de29bb2d1d6434b8b29ae775ad8c2e48c5391",
  "473a0f4c3be8a93681a267e3b1e9a7dcda1185436fe141f7749120a303721813",
]

// Whether the "index" line shows that a file that's created or deleted isn't empty.
pub fn GitHeader.has_contents(self) -> Bool {
  (old_hash, new_hash) = (@index else return false).cut_bytes("..")
  hash = if @is_created { new_hash else return false } else { old_hash }
  not empty_hashes.any(empty => empty.starts_with(hash))
}

// Git no longer writes "rename old" and "rename new", but `git apply` still obeys them.
table Field     | prefix: Str {
  old_mode      | "old mode "
  new_mode      | "new mode "
  created       | "new file mode "
  deleted       | "deleted file mode "
  rename_from   | "rename from "
  rename_to     | "rename to "
  rename_old    | "rename old "
  rename_new    | "rename new "
  copy_from     | "copy from "
  copy_to       | "copy to "
  index         | "index "
  dissimilarity | "dissimilarity index "
  similarity    | "similarity index "
  remerge       | "remerge "
  binary_note   | "Binary file"
  binary_patch  | "GIT binary patch"
}

fn next_field(input: Cursor) -> Field? {
  Field.all.first_where(field => input.starts_with(field.prefix))
}

pub fn starts_git_field(input: Cursor) -> Bool { next_field(input) is not none }

// Reads a "diff --git" line and the fields below it.
pub fn read_git_header(edit input: Cursor) -> GitHeader fails Error {
  spec counted = Int(is_first_column(old input.text, old input.at))

  proved require input.starts_with(git_mark)
  proved require continues_git_header(input.text, line_after(input.text, input.at))
  claim input.follows(old input)
  claim if not (old input).is_done() { input.at > old input.at }
  claim if succeeds {
    has_passed(input, old input, git_files: counted, hunks: 0) and is_between_lines(input)
  }

  claim if succeeds and not result.is_created and not result.is_binary {
    lacks_new_file_mode(input.text, old input.at, input.at)
  }

  start = input
  input.skip_prefix(git_mark)
  var header = GitHeader { line: input.peek() }
  input.skip_line()
  proof pass_line(input, old input)
  while next_field(input) is some(field) {
    invariant has_passed(input, old input, git_files: counted, hunks: 0) and is_between_lines(input)
    invariant header.is_created or lacks_new_file_mode(input.text, start.at, input.at)

    spec line_start = input
    input.skip_prefix(field.prefix)
    header.set_field(field, input, start)
    input.skip_line()
    proof pass_line(input, line_start)
    if field == :binary_patch { skip_binary_data(edit input) }
    if header.is_binary { break }
  }

  header
}

// The data is a block for each direction. A block ends at an empty line, and the lines below its
// first have no spaces. Nor has a colored "@@" on its own, so the block ends there too, or that
// hunk would pass for data and not be refused.
fn skip_binary_data(edit input: Cursor) {
  proved require is_between_lines(input)
  claim has_passed(input, old input, git_files: 0, hunks: 0) and is_between_lines(input)

  while input.starts_with("literal ") or input.starts_with("delta ") {
    spec block_start = input
    input.skip_line()
    proof pass_line(input, block_start)
    spec data_start = input
    while not input.peek().is_empty()
        and not input.peek().has(' ')
        and not starts_colored_diff(input) {
      invariant input.follows(data_start) and is_between_lines(input)
      invariant every at in data_start.at..input.at { input.text[at] != ' ' }

      input.skip_line()
    }

    if input.peek().is_empty() { input.skip_line() }
    proof pass_without_spaces(input, data_start)
  }
}

// The field's value is the rest of the line, and start is where the header begins.
fn GitHeader.set_field(edit self, field: Field, value: Cursor, start: Cursor) fails Error {
  from value

  // No line takes back a mode or a path that an earlier one gave.
  claim old @old_mode is none or @old_mode == old @old_mode
  claim old @new_mode is none or @new_mode == old @new_mode
  claim old @index_mode is none or @index_mode == old @index_mode
  claim old @source is none or @source == old @source
  claim old @target is none or @target == old @target

  match field {
    :old_mode => settle(edit @old_mode, mode_at(value), start)
    :new_mode => settle(edit @new_mode, mode_at(value), start)
    :created => {
      @is_created = true
      settle(edit @new_mode, mode_at(value), start)
    }
    :deleted => {
      @is_deleted = true
      settle(edit @old_mode, mode_at(value), start)
    }
    :rename_from | :rename_old => {
      @is_renamed = true
      settle(edit @source, name_at(value), start)
    }
    :rename_to | :rename_new => {
      @is_renamed = true
      settle(edit @target, name_at(value), start)
    }
    :copy_from => {
      @is_copied = true
      settle(edit @source, name_at(value), start)
    }
    :copy_to => {
      @is_copied = true
      settle(edit @target, name_at(value), start)
    }
    :index => {
      index = value.peek()
      @index = index
      if index.trim_end().cut(' ') is (_, some(digits)) {
        mode = parse_mode(digits) else fail value.error(:bad_file_mode)
        settle(edit @index_mode, mode, start)
      }
    }
    :binary_note | :binary_patch => @is_binary = true
    :dissimilarity | :similarity | :remerge => {}
  }
}

// A header that gives two values for one thing is refused, since either could be the false one.
fn settle<T: Equal + Owned>(edit known: T?, take value: T, start: Cursor) fails Error {
  claim old known is none or known == old known

  if known is some(earlier) and earlier != value { fail start.error(:conflicting_header) }
  known = value
}

fn name_at(value: Cursor) -> List<u8> fails Error {
  parse_name(value.peek()) else fail value.error(:bad_file_name)
}

fn mode_at(value: Cursor) -> Int fails Error {
  parse_mode(value.peek()) else fail value.error(:bad_file_mode)
}

fn parse_mode(text: [u8]) -> Int? { text.trim().parse_digits(8) }
