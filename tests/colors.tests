// A diff that's colored, or saved as UTF-16, is refused and never taken for prose.

import ./helpers { accepted, verdict }

const esc = "\u{1b}"

test "git's colored diff is refused on its first header" {
  text = "{esc}[33mMove it{esc}[m\n{esc}[1mdiff --git a/m b/n{esc}[m\n"
    + "{esc}[1msimilarity index 100%{esc}[m\n{esc}[1mrename from m{esc}[m\n{esc}[1mrename to n{esc}[m\n"
  expect verdict(text) == "line 2: the diff is colored"
}

test "a plain one is refused on its first hunk" {
  text = "{esc}[1m--- f{esc}[0m\n{esc}[1m+++ g{esc}[0m\n"
    + "{esc}[1m{esc}[38;5;6m@@ -0,0 +1 @@{esc}[0m\n{esc}[32m+top{esc}[0m\n"
  expect verdict(text) == "line 3: the diff is colored"
}

test "a diff that's saved as UTF-16 is refused, in either byte order" {
  is_big_endian = each(false, true)
  var text = List<u8>()
  for char in "\u{feff}--- f\n+++ f\n@@ -0,0 +1 @@\n+top\n".chars {
    if is_big_endian { text.put_be16(u16(Int(char))) } else { text.put_le16(u16(Int(char))) }
  }

  expect verdict(text) == "line 1: the text is UTF-16"
}

test "those bytes only mean UTF-16 at the start of the text" {
  expect verdict(concat(["Hi\n", [0xff, 0xfe], "\n"])) == "0 files"
  expect verdict(each([0xff, 0xff], [0xfe, 0xfe])) == "0 files"
}

test "other colored prose is commentary" {
  text = each(
    "{esc}[33mcommit 1234567{esc}[m\n",
    "{esc}[1m",
    "{esc}[1m @@ -1 +1 @@\n",
    "{esc}[1m@ noon\n",
    "{esc}[1mdiff --gitx\n",
    " {esc}[1m@@ -1 +1 @@\n",
    "{esc}[1K@@ -1 +1 @@\n",
    "{esc}1m@@ -1 +1 @@\n",
    "{esc}[1m{esc}[@@ -1 +1 @@\n",
  )

  expect accepted(text).trailer == text
}

test "a line in a hunk is content, whatever bytes it holds" {
  text = "{esc}[33mcommit 1234567{esc}[m\n--- f\n+++ f\n@@ -0,0 +1,2 @@\n+{esc}[36m@@ -1 +1 @@\n"
    + "+x\u{0}diff --git a/g b/g\nold mode 100644\nnew mode 100755\n"
  [file] = accepted(text).files else panic("expected one file")
  expect file.path() == "f" and file.added_lines() == [1, 2]
}

test "a colored line is reported wherever it comes, whatever its codes" (
  first: List<u8>,
  others: List<List<u8>>,
) {
  codes = ([first] + others).map(numbers => "{esc}[{numbers.map(n => "{n}").join(";")}m").join("")
  above = each(
    "",
    "Hi\n\u{feff}",
    "--- x\n+++ x\n",
    "--- x\n+++ x\n@@ -0,0 +1 @@\n+a\n",
    "diff --git a/x b/x\nindex 1..2\n",
    "diff --git a/x b/x\n--- a/x\n+++ b/x\n",
    "diff --git a/x b/x\nGIT binary patch\nliteral 2\n",
  )

  line = each("diff --git a/y b/y", "@@ -1 +1 @@", "@@@ -1 -1 +1 @@@", "@@")
  expect verdict(above + codes + line) == "line {above.count("\n") + 1}: the diff is colored"
}
