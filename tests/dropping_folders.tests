// Follows lines under paths that have lost their leading folders.

import unidiff { FolderCount }
import ./helpers {
  accepted, adding_top, copying, expect_both_ways, expect_unknown, file_of, renaming,
}

test "a line is followed under its path inside the project" {
  text = adding_top("old/src/f", "new/src/f")
  patch = accepted(text)
  lines = patch.line_map(drop_folders: 1)
  expect_both_ways(lines, ("src/f", 5), ("src/f", 6))
  expect_both_ways(lines, ("old/src/f", 5), ("old/src/f", 5))
  expect lines.back("src/f", 1) == :gone(0, 1)
  expect patch.files[0].old_path() == "old/src/f" and patch.files[0].new_path() == "new/src/f"
}

test "no folder is dropped unless a count is given" {
  text = adding_top("old/src/f", "new/src/f")
  patch = accepted(text)
  lines = if each(true, false) { patch.line_map() } else { patch.line_map(0) }
  expect_both_ways(lines, ("old/src/f", 5), ("new/src/f", 6))
  expect_both_ways(lines, ("src/f", 5), ("src/f", 5))
}

test "a count may be larger than any path needs" {
  text = adding_top("old/src/f", "new/src/f")
  patch = accepted(text)
  count: FolderCount = each(2, 9223372036854775807)
  expect_both_ways(patch.line_map(count), ("f", 5), ("f", 6))
}

test "a series that starts from the same folder each time joins up" {
  text = "Index: pkg/f\n{adding_top("pkg.orig/f", "pkg/f")}".repeat(2)
  patch = accepted(text)
  lines = patch.line_map(1)
  expect_both_ways(lines, ("f", 1), ("f", 3))
  expect lines.back("f", 2) == :gone(0, 1)
  expect patch.line_map(0).forward("pkg.orig/f", 1) == :unknown
}

test "so does one whose folders are releases" {
  text = "Release 2\n{adding_top("v1/f", "v2/f")}Release 3\n{adding_top("v2/g", "v3/g")}"
  patch = accepted(text)
  lines = patch.line_map(1)
  expect_both_ways(lines, ("f", 5), ("f", 6))
  expect_both_ways(lines, ("g", 5), ("g", 6))
  expect_both_ways(lines, ("h", 5), ("h", 5))
}

const creating_n = "--- /dev/null\n+++ new/n\n@@ -0,0 +1 @@\n+a\n"
const deleting_d = "--- old/d\n+++ /dev/null\n@@ -1 +0,0 @@\n-a\n"

test "created and deleted files lose their folders too" {
  text = creating_n + deleting_d
  patch = accepted(text)
  lines = patch.line_map(1)
  expect lines.forward("d", 1) == :gone(1, 1) and lines.forward("n", 1) == :unknown
  expect lines.back("n", 1) == :gone(0, 1) and lines.back("d", 1) == :unknown

  // Even past their ends.
  expect lines.forward("d", 2) == :gone(1, 2) and lines.back("n", 2) == :gone(0, 2)
}

test "and so do two that swap names" {
  text = renaming("lib/x", "lib/y") + renaming("lib/y", "lib/x")
  patch = accepted(text)
  lines = patch.line_map(1)
  expect_both_ways(lines, ("x", 5), ("y", 5))
  expect_both_ways(lines, ("y", 5), ("x", 5))
  expect_both_ways(lines, ("lib/x", 5), ("lib/x", 5))
}

test "a binary file's lines are unknown under its shortened path" {
  text = "diff --git a/old/p b/new/p\nindex daa8f61..10f50c4 100644\n"
    + "Binary files a/old/p and b/new/p differ\n"
  file = file_of(text)
  expect file.is_binary and file.change == :modified("old/p", "new/p")
  expect_unknown(accepted(text).line_map(1), "p", 1)
}

test "a/ and b/ aren't counted" {
  text = adding_top("a/lib/f", "b/lib/f")
  patch = accepted(text)
  lines = patch.line_map(1)
  expect_both_ways(lines, ("f", 5), ("f", 6))
  expect_both_ways(lines, ("lib/f", 5), ("lib/f", 5))
}

test "each name loses what folders it has" {
  (dotted, absolute) = (adding_top("./f", "new//f"), adding_top("/srv/old/d/f", "/srv/new/d/f"))
  uneven = adding_top("f.orig", "new/f")
  expect_both_ways(accepted(dotted).line_map(1), ("f", 5), ("f", 6))
  expect_both_ways(accepted(absolute).line_map(3), ("d/f", 5), ("d/f", 6))
  expect_both_ways(accepted(uneven).line_map(1), ("f.orig", 5), ("f", 6))
}

test "a line that has several files to follow in one step is unknown" {
  shrinking = "--- y/f\n+++ y/f\n@@ -5 +4,0 @@\n-e\n"
  text = adding_top("x/f", "x/f")
    + shrinking
    + each("", adding_top("z/f", "z/f"))
    + adding_top("x/g", "x/g")
  patch = accepted(text)
  lines = patch.line_map(1)
  expect_unknown(lines, "f", each(1, 5, 6))
  expect_both_ways(lines, ("g", 5), ("g", 6))
}

test "dropping folders doesn't begin a step" {
  (joined, apart) = (
    adding_top("v1/f", "v2/f") + adding_top("v2/f", "v3/f"),
    "{adding_top("v1/f", "v2/f")}\n{adding_top("v2/f", "v3/f")}",
  )
  expect_unknown(accepted(joined).line_map(1), "f", 5)
  expect_both_ways(accepted(apart).line_map(1), ("f", 5), ("f", 7))
}

test "two lines never land on one place, but one that's removed is still gone" {
  text = "{renaming("p/a", "x/f")}--- a/p/a\n+++ b/x/f\n@@ -9 +8,0 @@\n-i\n{renaming("p/b", "y/f")}"
  patch = accepted(text)
  lines = patch.line_map(1)
  for path in ["a", "b", "f"] { expect_unknown(lines, path, 5) }
  expect lines.forward("a", 9) == :gone(0, 9)
}

test "nor does a line land where another file adds one" {
  text = adding_top("old/m", "other/n") + creating_n
  patch = accepted(text)
  lines = patch.line_map(1)
  expect lines.forward("m", 1) == :unknown and lines.back("n", 2) == :unknown
}

test "going back, lines can reach one path from two files" {
  text = renaming("x/f", "p/a") + renaming("y/f", "p/b")
  patch = accepted(text)
  lines = patch.line_map(1)
  expect lines.forward("f", 5) == :unknown
  expect lines.back("a", 5) == :place("f", 5) and lines.back("b", 5) == :place("f", 5)
}

test "a copy doesn't share its source's path" {
  text = adding_top("x/f", "x/f") + copying("y/f", "y/g")
  patch = accepted(text)
  lines = patch.line_map(1)
  expect_both_ways(lines, ("f", 5), ("f", 6))
  expect lines.back("g", 5) == :place("f", 5)
}
