// Reads a hunk that takes up all of the text, and checks that it prints as it was written.
fn hunk_of(text: Str) -> Hunk {
  var input = Cursor.new(text), printed = List<u8>()
  hunk = read_hunk(edit input)
  write_hunk(edit printed, hunk)
  expect printed == text.bytes
  hunk
}

fn error_of(text: Str) -> Error? {
  _ = hunk_of(text) catch e { return e }
  none
}

fn texts(hunk: Hunk) -> List<Text> { hunk.lines.map(line => line.text.utf8_lossy()) }

fn newlines(text: Str) -> List<Bool> { hunk_of(text).lines.map(line => line.has_newline) }

test "each line is numbered in the versions that have it" {
  hunk = hunk_of("@@ -10,3 +20,4 @@ main\n a\n-b\n+c\n+d\n e\n")
  expect hunk.heading == "main"
  expect texts(hunk) == ["a", "b", "c", "d", "e"]
  expect hunk.lines.map(line => line.change)
    == [:kept(10, 20), :removed(11), :added(21), :added(22), :kept(12, 23)]
  expect hunk.lines.filter_map(line => line.old_number()) == [10, 11, 12]
  expect hunk.lines.filter_map(line => line.new_number()) == [20, 21, 22, 23]
}

test "lines that look like headers are content" {
  hunk = hunk_of("@@ -1,2 +1,2 @@\n--- a/x\n+++ b/x\n @@ -1 +1 @@\n")
  expect texts(hunk) == ["-- a/x", "++ b/x", "@@ -1 +1 @@"]
}

test "the counts end a hunk" {
  var input = Cursor.new("@@ -1 +1 @@\n-a\n+b\n--- next\n")
  expect read_hunk(edit input).lines.size == 2
  expect input.peek() == "--- next"
}

test "an empty line is a kept line whose space was stripped" {
  hunk = hunk_of("@@ -1,3 +1,3 @@\n\n \n\r\n")
  expect hunk.lines.map(line => line.change) == [:kept(1, 1), :kept(2, 2), :kept(3, 3)]
  expect texts(hunk) == ["", "", "\r"]
}

test "a CR stays in a line, but not in a heading" {
  hunk = hunk_of("@@ -1 +1 @@ main\r\n-a\r\n+a\n")
  expect hunk.heading == "main" and texts(hunk) == ["a\r", "a"]
}

test "the text's last LF may be missing" { expect texts(hunk_of("@@ -0,0 +1 @@\n+a")) == ["a"] }

test "a hunk that breaks off is reported at its header" {
  rest = each("", "prose\n", "@@ -9 +9 @@\n")
  expect hunk_of("@@ -1,3 +1,2 @@\n a\n{rest}") fails Error {
    line_number: 1,
    problem: :too_few_lines(2, 1),
  }
}

test "a huge count sets no memory aside" {
  expect hunk_of("@@ -1,9000000000000000000 +0,0 @@\n") fails Error {
    problem: :too_few_lines(9000000000000000000, 0),
    ..,
  }
}

test "a line that one of the counts has no room for is reported" {
  text = each(
    "@@ -1 +1 @@\n-a\n-b\n+c\n",
    "@@ -1 +1 @@\n+a\n+b\n-c\n",
    "@@ -1 +1 @@\n-a\n b\n",
    "@@ -1 +1 @@\n+a\n b\n",
  )

  expect hunk_of(text) fails Error { line_number: 3, problem: :too_many_lines }
}

test "an error says where and why" {
  error = try error_of("@@ -1,3 +1,2 @@\n a\n")
  expect "{error}" == "line 1: the hunk lacks 2 old and 1 new of the lines that it declares"
}

test "either version may end without a newline" {
  mark = each("\\ No newline at end of file\n", "\\ Kein Zeilenumbruch am Dateiende.\r\n")
  expect newlines("@@ -1 +1 @@\n-a\n{mark}+a\n") == [false, true]
  expect newlines("@@ -1 +1 @@\n-a\n+a\n{mark}") == [true, false]
  expect newlines("@@ -1 +1,2 @@\n-a\n{mark}+b\n+c\n{mark}") == [false, true, false]
  expect newlines("@@ -1,2 +1 @@\n-a\n b\n{mark}") == [true, false]
}

test "a kept line may end just one version, as diff -w writes it" {
  mark = "\\ No newline at end of file\n"
  expect newlines("@@ -1,3 +1,2 @@\n a\n b\n{mark}-c\n") == [true, false, true]
  expect newlines("@@ -1 +1,2 @@\n a\n{mark}+b\n{mark}") == [false, false]
}

test "trimming the patch's own last LF takes no newline from the file" {
  expect newlines("@@ -0,0 +1 @@\n+a") == [true]
}

test "only a file's last line can lack a newline" {
  mark = "\\ No newline at end of file\n"
  (text, line_number) = each(
    ("@@ -1 +1 @@\n{mark}-a\n+b\n", 2),
    ("@@ -1,2 +0,0 @@\n-a\n{mark}-b\n", 2),
    ("@@ -0,0 +1,2 @@\n+a\n{mark}+b\n", 2),
    ("@@ -1,2 +1,2 @@\n a\n{mark}-b\n+c\n", 2),
    ("@@ -1,2 +1,2 @@\n a\n{mark} b\n", 2),
    ("@@ -1 +1 @@\n-a\n{mark}{mark}+b\n", 4),
  )

  expect error_of(text) == Error { line_number, problem: :misplaced_no_newline }
}

test "a surplus line is reported even if its number wouldn't fit in an Int" {
  text = each("@@ -9223372036854775806,0 +1 @@\n-a\n", "@@ -1 +9223372036854775806,0 @@\n+a\n")
  expect error_of(text) == Error { line_number: 2, problem: :too_many_lines }
}
