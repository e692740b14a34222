// Why a patch was refused.

// line_number counts the lines of the whole text, commentary included, from 1.
pub data Error { line_number: Int, problem: Problem }

pub type Problem =
  // A name's quoting is malformed, or the only names are on a "diff --git" line that's ambiguous.
  | bad_file_name
  | bad_file_mode
  // The header that begins on this line contradicts itself, as by creating and deleting its file.
  | conflicting_header
  // This hunk has old lines in a file that's created, or new lines in one that's deleted.
  | lines_in_absent_file
  // This hunk skips lines of a created or deleted file that has to be given whole.
  | gap_in_whole_file
  | bad_hunk_header
  // A hunk begins in commentary, so nothing says which file it changes.
  | hunk_without_file
  // A merge's diff against several parents, which has more than one old file.
  | combined_diff
  // A hunk or a git header begins on this line, behind a terminal's color codes.
  | colored_diff
  // The text begins with UTF-16's byte order mark.
  | utf16_text
  // The hunk whose header is on this line lacks this many of the lines that it declares.
  | too_few_lines(old_missing: Int, new_missing: Int)
  // This line is one more than its hunk declares.
  | too_many_lines
  // "No newline at end of file" is said of no line, or of one that isn't its file's last.
  | misplaced_no_newline
  // In the old file or the new one, this hunk overlaps the one before it.
  | overlapping_hunks
  // In the old file or the new one, this hunk lies above the one before it.
  | hunks_out_of_order
  // The hunk before this one has a line with no newline, so the file ended there.
  | hunk_after_end_of_file

Error is Shown {
  fn text(self) -> LogLine { "line {@line_number}: {describe(@problem)}" }
}

fn describe(problem: Problem) -> LogLine {
  match problem {
    :bad_file_name => "the file's name can't be read"
    :bad_file_mode => "the file's mode isn't an octal number"
    :conflicting_header => "the file's header contradicts itself"
    :lines_in_absent_file => "the hunk has lines in a version of the file that doesn't exist"
    :gap_in_whole_file => "the hunk skips lines of a file that's created or deleted"
    :bad_hunk_header => "expected a hunk header, such as @@ -1,3 +1,4 @@"
    :hunk_without_file => "the hunk doesn't follow a file's header or another hunk"
    :combined_diff => "a merge's combined diff isn't a unified diff"
    :colored_diff => "the diff is colored"
    :utf16_text => "the text is UTF-16"
    :too_few_lines(old_missing, new_missing) => {
      "the hunk lacks {old_missing} old and {new_missing} new of the lines that it declares"
    }
    :too_many_lines => "the hunk has more lines than it declares"
    :misplaced_no_newline => "only a file's last line can be marked as having no newline"
    :overlapping_hunks => "the hunk overlaps the one before it"
    :hunks_out_of_order => "the hunk belongs above the one before it"
    :hunk_after_end_of_file => "the hunk comes after a line that ends the file"
  }
}
