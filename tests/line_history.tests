// `git log -L` follows a range of lines, so it gives only that part of a file that's created. It
// also writes names as they are, with no quotes and no tab after them.

import unidiff { Error }
import ./helpers { accepted, error_of }

const first_line = "diff --git a/f b/f\n"
const excerpt = "--- /dev/null\n+++ b/f\n@@ -0,0 +7,3 @@\n+7\n+8\n+9\n"

test "a created file may be given in part" {
  text = first_line + excerpt
  [file] = accepted(text).files else panic("expected one file")
  expect file.change == :created("f") and file.added_lines() == [7, 8, 9]
}

test "its hunks may have gaps between them, but can't overlap" {
  text = "{first_line}{excerpt}@@ -0,0 +49 @@\n+49\n"
  expect accepted(text).files[0].added_lines() == [7, 8, 9, 49]
  expect error_of("{first_line}{excerpt}@@ -0,0 +9 @@\n+9\n")
    == Error { line_number: 8, problem: :overlapping_hunks }
}

test "it has to be whole if it has a new file's mode, or isn't from git" {
  expect error_of("{first_line}new file mode 100644\n{excerpt}")
    == Error { line_number: 5, problem: :gap_in_whole_file }
  expect error_of(excerpt) == Error { line_number: 3, problem: :gap_in_whole_file }
}

const timed = "run 2026-05-01 10:00:00 +0200"

test "a name may have a time or a tab in it" {
  name = each(timed, "p\tq")
  top = "diff --git a/{name} b/{name}\n"
  text = "{top}--- a/{name}\n+++ b/{name}\n@@ -2,1 +2,1 @@\n-2\n+b\n"
  patch = accepted(text)
  expect patch.files[0].change == :modified(name.bytes, name.bytes)
  expect patch.line_map().forward(name, 2) == :gone(0, 2)
  expect accepted("{top}--- /dev/null\n+++ b/{name}\n@@ -0,0 +1 @@\n+top\n").files[0].change
    == :created(name.bytes)
}

test "a time that isn't on the first line is a date" {
  expect accepted(
    "diff --git a/run b/run\n--- a/{timed}\n+++ b/{timed}\n@@ -2,1 +2,1 @@\n-2\n+b\n"
  ).files[0].change == :modified("run", "run")
}
