// Files are told from the text around them.

import unidiff { Error }
import ./helpers { accepted, error_of, no_newline }

const one_file = "--- x\n+++ x\n@@ -1 +1 @@\n-a\n+b\n"

test "files are found among prose" {
  patch = accepted(
    "Hello,\n\n{one_file}And then:\n--- y\t1\n+++ z\t2\n@@ -1 +0,0 @@\n-a\n@@ -5 +3,0 @@\n-e\nBye"
  )
  [first, second] = patch.files else panic("expected two files")
  expect first.commentary == "Hello,\n\n" and first.header == "--- x\n+++ x\n"
  expect second.commentary == "And then:\n" and second.hunks.size == 2
  expect second.old_path() == "y" and second.new_path() == "z"
  expect patch.trailer == "Bye"
}

test "a text with no diff has no files" {
  text = each(
    "",
    "\n",
    "@@@@\n",
    "@ - a\n",
    "- a list\n+ of things\n",
    "--- Ann wrote:\nhi\n",
    "--- a\n+++ b\nprose\n",
  )
  patch = accepted(text)
  expect patch.files.is_empty() and patch.trailer == text
}

test "a removed line that resembles a file header stays content" {
  patch = accepted("--- x\n+++ x\n@@ -1 +1 @@\n--- y\n+++ y\n@@ -5 +5 @@\n-a\n+b\n")
  [file] = patch.files else panic("expected one file")
  expect file.hunks.size == 2 and file.hunks[0].lines[0].text == "-- y"
}

test "a file may come straight after another, even the same one" {
  expect accepted(one_file.repeat(3)).files.size == 3
}

test "a patch may have CR LF line endings" {
  expect accepted(one_file.replace("\n", "\r\n")).files[0].new_path() == "x"
}

test "a patch needn't be UTF-8" {
  text = concat(["--- x\n+++ x\n@@ -0,0 +1 @@\n+caf", [0xe9], "\n"])
  patch = unidiff.parse(text)
  expect patch.files[0].hunks[0].lines[0].text == ['c', 'a', 'f', 0xe9]
  expect patch.print() == text
}

test "a file's names have to be followed by a sound hunk header" {
  rest = each("", "@@ ... @@\n-a\n")
  expect error_of("Hi\n--- x\n+++ x\n{rest}") == Error { line_number: 4, problem: :bad_hunk_header }
}

test "a line left over after a hunk's counts is reported" {
  extra = each("+c\n", "-c\n", " c\n", "--- c\n", "---\n", "-- \n", "-- \n+c\n", "-- \n{one_file}")
  expect error_of(one_file + extra) == Error { line_number: 6, problem: :too_many_lines }
}

test "a second mark for a missing newline is reported" {
  text = one_file + no_newline.repeat(2)
  expect error_of(text) == Error { line_number: 7, problem: :misplaced_no_newline }
}

test "a signature isn't a removed line, and nor is a list after an empty line" {
  trailer =
    each("-- \n2.39.5\n\n", "--\nAnn\n", "-- \r\nAnn\r\n", "\n- thanks\n", "\\end\n", "```\n")
  expect accepted(one_file + trailer).trailer == trailer
}

test "empty lines may separate a file's hunks" {
  expect accepted(one_file + "\n\n@@ -5 +5 @@\n-c\n+d\n").files[0].hunks.size == 2
  expect error_of(one_file + "\n@@ -1 +1 @@\n-c\n+d\n")
    == Error { line_number: 7, problem: :overlapping_hunks }
  expect error_of(one_file + "\n@@ ... @@\n-c\n")
    == Error { line_number: 7, problem: :bad_hunk_header }
}

test "a hunk is never taken for commentary" {
  hunk = "@@ -5 +5 @@\n-c\n+d\n"
  expect error_of(hunk) == Error { line_number: 1, problem: :hunk_without_file }
  expect error_of("\u{feff}" + hunk) == Error { line_number: 1, problem: :hunk_without_file }
  expect error_of("+++ x\n" + hunk) == Error { line_number: 2, problem: :hunk_without_file }
  expect error_of(one_file + "Also:\n" + hunk)
    == Error { line_number: 7, problem: :hunk_without_file }
}

test "a merge's combined diff is reported" {
  hunk = "@@@ -1,1 -1,1 +1,1 @@@\n- a\n -b\n++c\n"
  expect error_of("diff --cc x\n--- a/x\n+++ b/x\n" + hunk)
    == Error { line_number: 4, problem: :combined_diff }
  expect error_of(hunk) == Error { line_number: 1, problem: :combined_diff }
}

test "so is an octopus merge's" {
  hunk = "@@@@ -1,1 -1,1 -1,1 +1,1 @@@@\n---a\n+++b\n"
  expect error_of(hunk) == Error { line_number: 1, problem: :combined_diff }
  expect error_of("diff --cc x\n--- a/x\n+++ b/x\n" + hunk)
    == Error { line_number: 4, problem: :combined_diff }
}

test "a combined hunk is reported wherever it comes, for any number of parents" (more: u8) {
  parents = 2 + Int(more)
  marks = "@".repeat(parents + 1)
  hunk = "{marks}{" -1,1".repeat(parents)} +1,1 {marks}\n"
  above = each("", "Hi\n", "--- x\n+++ x\n", "diff --git a/x b/x\nindex 1..2\n", one_file)
  expect error_of(above + hunk)
    == Error { line_number: above.count("\n") + 1, problem: :combined_diff }
}

test "a byte order mark doesn't hide the first file" {
  expect accepted("\u{feff}" + one_file).files[0].commentary == "\u{feff}"
}
