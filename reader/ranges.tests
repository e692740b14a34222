test "a header gives two ranges and a heading" {
  header = try parse_hunk_header("@@ -10,3 +12,4 @@ fn main() @@ x")
  expect header.old_range == Range { start: 10, count: 3 }
  expect header.new_range == Range { start: 12, count: 4 }
  expect header.heading == "fn main() @@ x"
}

test "a count that's left out is 1" {
  header = try parse_hunk_header("@@ -7 +8 @@")
  expect header.old_range == Range { start: 7, count: 1 }
  expect header.new_range == Range { start: 8, count: 1 }
  expect header.heading.is_empty()
}

test "an empty range lies after the line that it names" {
  expect Range { start: 5, count: 0 }.first() == 6
  expect Range { start: 5, count: 0 }.end() == 6
  expect Range { start: 0, count: 0 }.first() == 1
  expect Range { start: 5, count: 2 }.first() == 5
  expect Range { start: 5, count: 2 }.end() == 7
}

test "a malformed header is refused" {
  line = each(
    "@@",
    "@@ -1,2 @@",
    "@@ -1,2 +1,2",
    "@@ +1,2 -1,2 @@",
    "@@ -1, +1,2 @@",
    "@@ -,2 +1,2 @@",
    "@@ -1,-2 +1,2 @@",
    "@@ -1,2,3 +1,2 @@",
    "@@ -x +1 @@",
    "@@ -0,1 +1 @@",
    "@@ -1 +0 @@",
  )

  expect parse_hunk_header(line) is none
}

test "every line number has to fit in an Int" {
  expect parse_range("9223372036854775805")?.end() == 9223372036854775806
  expect parse_range("9223372036854775807") is none
  expect parse_range("9223372036854775807,0") is none
  expect parse_range("2,9223372036854775806") is none
  expect parse_range("99999999999999999999") is none
}
