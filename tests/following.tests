// Follows lines forward and back through patches that are written by hand.

import ./helpers {
  accepted, adding_top, copying, expect_both_ways, expect_unknown, no_newline, renaming,
}

test "lines move in and around a file's hunks" {
  patch =
    accepted("--- a/f\n+++ b/f\n@@ -3,3 +3,4 @@\n c\n-d\n+D\n+E\n e\n@@ -10,2 +10,0 @@\n-j\n-k\n")

  lines = patch.line_map()
  for (before, after) in [(2, 2), (3, 3), (5, 6), (9, 10), (12, 11), (1000, 999)] {
    expect_both_ways(lines, ("f", before), ("f", after))
  }

  for number in [4, 10, 11] { expect lines.forward("f", number) == :gone(0, number) }
  for number in [4, 5] { expect lines.back("f", number) == :gone(0, number) }

  expect_both_ways(lines, ("g", 7), ("g", 7))
  expect_unknown(lines, "f", 0)
  expect_unknown(lines, "g", 0)
}

const hunk_left_out = "--- a/f\n+++ b/f\n@@ -2 +2 @@\n-a\n+b\n@@ -20 +22 @@\n-c\n+d\n"

test "a stretch that hunks were left out of is unknown" {
  patch = accepted(hunk_left_out)
  lines = patch.line_map()
  expect_both_ways(lines, ("f", 1), ("f", 1))
  expect lines.forward("f", 3) == :unknown and lines.forward("f", 19) == :unknown
  expect lines.forward("f", 20) == :gone(0, 20)
  expect_both_ways(lines, ("f", 21), ("f", 23))
  expect lines.back("f", 21) == :unknown
}

test "so is whatever lies below a line with no newline" {
  text = "{hunk_left_out}{no_newline}"
  patch = accepted(text)
  lines = patch.line_map()
  expect lines.forward("f", 21) == :unknown and lines.back("f", 23) == :unknown
}

test "two files swap names in one step" {
  text = renaming("x", "y") + renaming("y", "x")
  patch = accepted(text)
  lines = patch.line_map()
  expect_both_ways(lines, ("x", 5), ("y", 5))
  expect_both_ways(lines, ("y", 5), ("x", 5))
}

test "with commentary between them, the second undoes the first" {
  text = renaming("x", "y") + "Next commit\n" + renaming("y", "x")
  patch = accepted(text)
  lines = patch.line_map()
  expect_both_ways(lines, ("x", 5), ("x", 5))
  expect_unknown(lines, "y", 5)
}

test "a byte order mark is enough commentary to begin a step" {
  (first, second) = (adding_top("x", "y"), adding_top("y", "z"))
  (marked, joined) = ("{first}\u{feff}{second}", first + second)
  patch = accepted(marked)
  expect patch.files[1].commentary == "\u{feff}"
  expect patch.line_map().forward("x", 5) == :place("z", 7)
  expect accepted(joined).line_map().forward("x", 5) == :place("y", 6)
}

test "a line only follows a copy back" {
  text = "diff --git a/x b/x\n{adding_top("a/x", "b/x")}{copying("x", "y")}"
  patch = accepted(text)
  lines = patch.line_map()
  expect_both_ways(lines, ("x", 5), ("x", 6))
  expect lines.forward("y", 5) == :unknown
  expect lines.back("y", 5) == :place("x", 5)
}

test "what a copy removes stays in its source" {
  text = "{copying("x", "y")}--- a/x\n+++ b/y\n@@ -1 +0,0 @@\n-a\n"
  patch = accepted(text)
  lines = patch.line_map()
  expect_both_ways(lines, ("x", 1), ("x", 1))
  expect lines.back("y", 1) == :place("x", 2)
}

test "a line is followed through a series of commits" {
  text = "Commit 1\ndiff --git a/x b/x\n{adding_top("a/x", "b/x")}\n"
    + "Commit 2\n{renaming("x", "y")}{adding_top("a/x", "b/y")}\n"
    + "Commit 3\ndiff --git a/y b/y\n--- a/y\n+++ b/y\n@@ -7 +6,0 @@\n-e\n"
  patch = accepted(text)
  lines = patch.line_map()
  expect_both_ways(lines, ("x", 4), ("y", 6))
  expect_both_ways(lines, ("x", 6), ("y", 7))
  expect lines.forward("x", 5) == :gone(2, 7)
  expect lines.back("y", 1) == :gone(1, 1)
  expect lines.back("y", 2) == :gone(0, 1)
  expect_both_ways(lines, ("x", 1), ("y", 3))
  expect lines.back("x", 3) == :unknown
}

test "a file that appears twice is two steps, up to the largest number" {
  text = adding_top("a/x", "b/x") + adding_top("a/x", "b/x")
  patch = accepted(text)
  lines = patch.line_map()
  expect_both_ways(lines, ("x", 1), ("x", 3))
  expect_both_ways(lines, ("x", 9223372036854775805), ("x", 9223372036854775807))
  expect lines.forward("x", 9223372036854775806) == :unknown
  expect_unknown(lines, "x", Int.min_value())
}

test "a line takes the new name of a plain diff" {
  text = adding_top("x.orig", "x")
  patch = accepted(text)
  expect_both_ways(patch.line_map(), ("x.orig", 1), ("x", 2))
}

test "a binary file's lines are unknown unless it's deleted, and a mode moves none" {
  text = "diff --git a/p b/p\nindex 1..2 100644\nBinary files a/p and b/p differ\n"
    + "diff --git a/q b/q\ndeleted file mode 100644\nindex 1..0\n"
    + "Binary files a/q and /dev/null differ\n"
    + "diff --git a/r b/r\nold mode 100644\nnew mode 100755\n"
  patch = accepted(text)
  lines = patch.line_map()
  expect_unknown(lines, "p", 1)
  expect lines.forward("q", 3) == :gone(1, 3) and lines.back("q", 3) == :unknown
  expect_unknown(lines, "q", 0)
  expect_both_ways(lines, ("r", 3), ("r", 3))
}

test "a text with no files moves nothing" {
  patch = accepted("Nothing to see\n")
  expect_both_ways(patch.line_map(), ("x", 1), ("x", 1))
}
