// What a "--- " and a "+++ " line say of a file, when there's no git header above them.

import unidiff { Error, FileChange }
import ./helpers {
  accepted, change_of, changing_hunk, contradiction, error_of, removing_hunk, top_hunk,
}

const today = "2027-01-07 09:30:00.000000000 +0100"

fn change_between(old_label: Str, new_label: Str, hunks: Str) -> FileChange {
  change_of("--- {old_label}\n+++ {new_label}\n{hunks}")
}

test "quoted names are decoded" {
  file = accepted("--- \"caf\\303\\251\"\t1\n+++ \"a\\tb\"\t2\n{changing_hunk}").files[0]
  expect file.old_path() == "café" and file.new_path() == "a\tb"
}

test "a malformed name is reported" {
  expect error_of("--- x\n+++ \"x\n{changing_hunk}")
    == Error { line_number: 2, problem: :bad_file_name }
}

test "a/ and b/ are dropped only as a pair" {
  expect change_between("a/x", "b/x", changing_hunk) == :modified("x", "x")
  expect change_between("a/a/x", "b/a/x", changing_hunk) == :modified("a/x", "a/x")
  expect change_between("a/x", "a/x", changing_hunk) == :modified("a/x", "a/x")
  expect change_between("old/x", "b/x", changing_hunk) == :modified("old/x", "b/x")
}

test "a/ and b/ take their slashes with them" {
  expect change_of("--- a//f\n+++ b//f\n{top_hunk}") == :modified("f", "f")
}

test "an absolute path with no prefix stays absolute" {
  expect change_of("--- /srv/f\n+++ /srv/f\n{top_hunk}") == :modified("/srv/f", "/srv/f")
}

test "a file that one version lacks is created or deleted" {
  (old_label, new_label) = each(
    ("/dev/null", "/dev/null\t{today}"),
    ("a/x\t(nonexistent)", "b/x\t(nonexistent)"),
    ("a/x\t1970-01-01 00:00:00.000000000 +0000", "b/x\t1969-12-31 19:00:00 -0500"),
  )

  expect change_between(old_label, "b/x\t{today}", top_hunk) == :created("x")
  expect change_between("a/x\t{today}", new_label, removing_hunk) == :deleted("x")
}

test "a file that's only empty or only old still exists" {
  epoch = "x\t1970-01-01 00:00:00 +0000"
  expect change_between("x", "x", each(top_hunk, removing_hunk)) == :modified("x", "x")
  expect change_between(epoch, "x\t{today}", changing_hunk) == :modified("x", "x")
  expect change_between(epoch, epoch, top_hunk) == :modified("x", "x")
  expect change_between("x\t1970-01-01 00:00:00 +0100", "x", top_hunk) == :modified("x", "x")
}

test "an old file exists if the patch has a second hunk for it" {
  epoch = "x\t1970-01-01 00:00:00 +0000"
  second = each("@@ -5,0 +7 @@\n+b\n", "@@ -9 +9,0 @@\n-b\n")
  expect change_between(epoch, "y\t{today}", top_hunk + second) == :modified("x", "y")
  expect change_between("y\t{today}", epoch, removing_hunk + "@@ -7 +5,0 @@\n-b\n")
    == :modified("y", "x")
}

test "its first hunk still has to suit a file that's missing" {
  epoch = "x\t1970-01-01 00:00:00 +0000"
  text = each("--- {epoch}\n+++ x\n@@ -0,0 +2 @@\n+a\n", "--- x\n+++ {epoch}\n@@ -2 +0,0 @@\n-a\n")

  expect error_of("{text}@@ -7 +7 @@\n-b\n+c\n")
    == Error { line_number: 3, problem: :gap_in_whole_file }
}

test "a file has a path in each version that has the file" {
  text = "--- /dev/null\n+++ c\n{top_hunk}--- d\n+++ /dev/null\n{removing_hunk}--- e\n+++ f\n{changing_hunk}"
  [created, deleted, modified] = accepted(text).files else panic("expected three files")
  expect created.old_path() is none and created.new_path() == "c" and created.path() == "c"
  expect deleted.old_path() == "d" and deleted.new_path() is none and deleted.path() == "d"
  expect modified.old_path() == "e" and modified.new_path() == "f" and modified.path() == "f"
}

test "a version that doesn't exist has no lines" {
  names = each("--- /dev/null\n+++ x\n", "--- x\n+++ /dev/null\n")
  expect error_of(names + changing_hunk) == Error { line_number: 3, problem: :lines_in_absent_file }
}

test "a created file's hunks can't skip a line" {
  names = each(
    "--- /dev/null\n+++ x\n",
    "--- x\t(nonexistent)\n+++ x\n",
    "--- x\t1970-01-01 00:00:00 +0000\n+++ x\n",
  )

  expect error_of("{names}@@ -0,0 +{each(2, 7)} @@\n+a\n")
    == Error { line_number: 3, problem: :gap_in_whole_file }
  expect error_of("--- /dev/null\n+++ x\n{top_hunk}@@ -0,0 +3 @@\n+b\n")
    == Error { line_number: 5, problem: :gap_in_whole_file }
}

test "a deleted file's hunks can't skip a line" {
  names = "--- x\n+++ /dev/null\n"
  expect error_of("{names}@@ -{each(2, 7)} +0,0 @@\n-a\n")
    == Error { line_number: 3, problem: :gap_in_whole_file }
  expect error_of("{names}{removing_hunk}@@ -3 +0,0 @@\n-b\n")
    == Error { line_number: 5, problem: :gap_in_whole_file }
}

test "a whole file may come in pieces, and its missing side may start at 1" {
  nothing = each("0,0", "1,0")
  created = "--- /dev/null\n+++ x\n@@ -{nothing} +1 @@\n+a\n@@ -{nothing} +2 @@\n+b\n"
  expect accepted(created).files[0].added_lines() == [1, 2]
  deleted = "--- x\n+++ /dev/null\n@@ -1 +{nothing} @@\n-a\n@@ -2 +{nothing} @@\n-b\n"
  expect accepted(deleted).files[0].removed_lines() == [1, 2]
}

test "one version has to exist" {
  expect error_of("--- /dev/null\n+++ /dev/null\n{top_hunk}") == contradiction
}
