// The text around a patch's files. It can say anything, as long as it isn't a piece of a hunk that
// the caller would otherwise never hear of.

import ./colors { colored_start, starts_colored_diff }
import ./cursor { Cursor, line_after }
import ./errors { Error }
import ./git_line { git_mark }
import ./headers { starts_file }
import ./hidden { hides_nothing, is_colored, is_hidden_after_nul, puts_header_after_nul }
import ./hunks { no_newline_mark, starts_combined_hunk }
import ./landmarks { has_passed, is_between_lines, is_first_column, pass_line }

const byte_order_mark = "\u{feff}"

// Reads up to the next file's header, or to the end of the text.
pub fn read_commentary(edit input: Cursor) -> [u8] fails Error {
  proved require is_between_lines(input)
  claim if succeeds { input.has_read(old input, result) }
  claim if succeeds { has_passed(input, old input, git_files: 0, hunks: 0) }
  claim if succeeds { hides_nothing(input.text, old input.at, input.at) }
  claim if succeeds {
    input.is_done()
      or (starts_file(input)
        and is_first_column(input.text, input.at) == not puts_header_after_nul(result))
  }

  start = input.at
  while not input.is_done() {
    invariant has_passed(input, old input, git_files: 0, hunks: 0)
    invariant is_between_lines(input) or (input.at > start and is_at_header_after_nul(input))

    spec line_start = input
    input.skip_prefix(byte_order_mark)
    prove if input.at > line_start.at { has_passed(input, line_start, git_files: 0, hunks: 0) } by {
      pass_line(input, line_start)
    }

    if starts_file(input) { break }
    if input.starts_with("@@ -") { fail input.error(:hunk_without_file) }
    if starts_combined_hunk(input) { fail input.error(:combined_diff) }
    if starts_colored_diff(input) { fail input.error(:colored_diff) }
    spec prose_start = input
    skip_prose(edit input)
    proof pass_line(input, prose_start)
  }

  input.since(start)
}

// Moves past a line, or just up to a git header that follows one of its NULs. The last such header
// is the real one, since `git diff --raw -z` lists paths between NULs.
fn skip_prose(edit input: Cursor) fails Error {
  spec text = old input.text
  spec start = old input.at

  claim input.follows(old input)
  claim if succeeds {
    every at in start + 1..input.at { not is_hidden_after_nul(text, at) }
  }

  claim if succeeds {
    input.at == line_after(text, start)
      or (start < input.at < line_after(text, start) and is_at_header_after_nul(input))
  }

  var header: Cursor? = none
  while input.skip_through_nuls() {
    invariant input.follows(old input) and every at in start..input.at { text[at] != '\n' }
    invariant if header is some(last) {
      last.text == text
        and start < last.at <= input.at
        and text[last.at - 1] == 0
        and last.starts_with(git_mark)
    }

    invariant every at in start + 1..input.at + 1 {
      if text[at - 1] == 0 {
        not is_colored(text, "diff --git ", at)
          and if appears_at(text, "diff --git ", at) { header is some(last) and at <= last.at }
      }
    }

    decreases text.size - input.at

    if colored_start(input) == :git_header { fail input.error(:colored_diff) }
    if input.starts_with(git_mark) { header = input }
  }

  if header is some(last) and starts_file(last) { input = last }
}

spec fn is_at_header_after_nul(input: Cursor) -> Bool {
  input.text.get(input.at - 1) == 0 and input.starts_with("diff --git ") and starts_file(input)
}

// Fails if the line after a file's last hunk looks like more of that hunk.
pub fn check_after_hunk(input: Cursor) fails Error {
  if input.starts_with(no_newline_mark) { fail input.error(:misplaced_no_newline) }
  if starts_with_mark(input) and not starts_file(input) and not starts_signature(input) {
    fail input.error(:too_many_lines)
  }
}

fn starts_with_mark(input: Cursor) -> Bool {
  input.starts_with(" ") or input.starts_with("-") or input.starts_with("+")
}

// A mail's signature begins with "-- ", which is also how a patch removes the line "- ". It counts
// as a signature if prose follows it. Editors often strip its space.
fn starts_signature(input: Cursor) -> Bool {
  if input.peek() != "-- " and input.peek() != "--" { return false }
  var ahead = input
  ahead.skip_line()
  not ahead.is_done() and not starts_with_mark(ahead) and not starts_file(ahead)
}
