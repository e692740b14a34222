// `git log -L` follows a range of lines, so it gives only that part of a file that's created.

import unidiff { Error }
import ./helpers { accepted, error_of }

const first_line = "diff --git a/f b/f\n"
const excerpt = "--- /dev/null\n+++ b/f\n@@ -0,0 +7,3 @@\n+7\n+8\n+9\n"

test "a created file may be given in part" {
  text = first_line + excerpt
  [file] = accepted(text).files else panic("expected one file")
  expect file.change == :created("f") and file.added_lines() == [7, 8, 9]
}

test "its hunks may have gaps between them, but can't overlap" {
  text = "{first_line}{excerpt}@@ -0,0 +49 @@\n+49\n"
  expect accepted(text).files[0].added_lines() == [7, 8, 9, 49]
  expect error_of("{first_line}{excerpt}@@ -0,0 +9 @@\n+9\n")
    == Error { line_number: 8, problem: :overlapping_hunks }
}

test "it has to be whole if it has a new file's mode, or isn't from git" {
  expect error_of("{first_line}new file mode 100644\n{excerpt}")
    == Error { line_number: 5, problem: :gap_in_whole_file }
  expect error_of(excerpt) == Error { line_number: 3, problem: :gap_in_whole_file }
}
