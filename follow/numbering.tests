import unidiff
import ../tests/helpers { no_newline }

fn outcomes(text: Str, direction: Direction, numbers: [Int]) -> List<Outcome> {
  patch = unidiff.parse(text)
  numbering = Numbering(patch.files[0])
  numbers.map(number => numbering.follow(direction, number))
}

const names = "--- a/f\n+++ b/f\n"

test "a line goes where its hunk says, and the others keep their distance" {
  text = "{names}@@ -3,3 +3,4 @@\n c\n-d\n+D\n+E\n e\n@@ -10,2 +10,0 @@\n-j\n-k\n"
  expect outcomes(text, :forward, [2, 3, 4, 5, 6])
    == [:kept(2), :kept(3), :gone, :kept(6), :kept(7)]
  expect outcomes(text, :forward, [9, 10, 11, 12]) == [:kept(10), :gone, :gone, :kept(11)]
  expect outcomes(text, :back, [4, 5, 6, 10, 11]) == [:gone, :gone, :kept(5), :kept(9), :kept(12)]
}

test "a stretch with two lengths is unknown, even above the first hunk" {
  text = "{names}@@ -1,2 +3,2 @@\n a\n b\n@@ -5 +6 @@\n e\n"
  expect outcomes(text, :forward, [1, 3, 4, 5, 6])
    == [:kept(3), :unknown, :unknown, :kept(6), :kept(7)]
  expect outcomes(text, :back, [1, 2, 3, 5]) == [:unknown, :unknown, :kept(1), :unknown]
}

test "nothing is known below a line with no newline, on either side" {
  lines = each("-a\n{no_newline}+b\n", "-a\n+b\n{no_newline}")
  direction = each(Direction.all)
  expect outcomes("{names}@@ -2 +2 @@\n{lines}", direction, [1, 2, 3])
    == [:kept(1), :gone, :unknown]
}

test "a number that's too large to hold is unknown" {
  most = Int.max_value()
  text = "{names}@@ -0,0 +1 @@\n+top\n"
  expect outcomes(text, :forward, [most - 1, most]) == [:kept(most), :unknown]
  expect outcomes(text, :back, [most]) == [:kept(most - 1)]
}

test "every line of a deleted or a created file is gone, whatever its hunks show" {
  deletion = "--- a/f\n+++ /dev/null\n@@ -1 +0,0 @@\n-a\n{each("", no_newline)}"
  expect outcomes(deletion, :forward, [1, 2]) == [:gone, :gone]

  part = "diff --git a/f b/f\n--- /dev/null\n+++ b/f\n@@ -0,0 +5 @@\n+e\n"
  expect outcomes(part, :back, [1, 5, 9]) == [:gone, :gone, :gone]
}

test "a file with no hunks keeps its numbers, unless it's binary" {
  direction = each(Direction.all)
  header = "diff --git a/f b/f\nold mode 100644\nnew mode 100755\n"
  expect outcomes(header, direction, [3]) == [:kept(3)]
  expect outcomes("{header}Binary files a/f and b/f differ\n", direction, [3]) == [:unknown]
}
