// A file's hunks have to be in order.

import unidiff { Error }
import ./helpers { accepted, changing_hunk, error_of, no_newline, verdict }

// A hunk that replaces old lines 10 and 11 with new lines 20 and 21. The next begins on line 8.
const first_hunk = "--- x\n+++ x\n@@ -10,2 +20,2 @@\n-a\n-b\n+c\n+d\n"

test "hunks may touch" {
  second = each("@@ -12 +22 @@\n-e\n+f\n", "@@ -11,0 +22 @@\n+f\n", "@@ -12 +21,0 @@\n-e\n")
  expect accepted(first_hunk + second).files[0].hunks.size == 2
}

test "hunks that overlap in either version are reported" {
  second = each(
    "@@ -11 +22 @@\n-e\n+f\n",
    "@@ -12 +21 @@\n-e\n+f\n",
    "@@ -10,2 +20,2 @@\n-a\n-b\n+c\n+d\n",
    "@@ -9,2 +19,2 @@\n e\n a\n",
    "@@ -10,0 +22 @@\n+f\n",
    "@@ -12 +20,0 @@\n-e\n",
  )

  expect error_of(first_hunk + second) == Error { line_number: 8, problem: :overlapping_hunks }
}

test "a hunk that's repeated is told from one that runs on" {
  text = "--- f\n+++ f\n{changing_hunk}"
  expect verdict("{text}@@ -1 +1 @@\n-c\n+d\n") == "line 6: the hunk overlaps the one before it"
  expect verdict("{text}+c\n") == "line 6: the hunk has more lines than it declares"
}

test "hunks that go backward in either version are reported" {
  second = each("@@ -9 +22 @@\n-e\n+f\n", "@@ -12 +19 @@\n-e\n+f\n", "@@ -9,0 +22 @@\n+f\n")
  expect error_of(first_hunk + second) == Error { line_number: 8, problem: :hunks_out_of_order }
}

test "no hunk follows the end of a file" {
  text = first_hunk + "{no_newline}@@ -30 +40 @@\n-e\n+f\n"
  expect error_of(text) == Error { line_number: 9, problem: :hunk_after_end_of_file }
}

test "the hunks of different files never overlap" {
  expect accepted(first_hunk + first_hunk).files.size == 2
}
