// With -z, git puts a NUL before a commit's first header, in place of an LF.

import unidiff { Error }
import ./helpers { accepted, error_of, expect_both_ways, top_hunk }

const nul = "\u{0}"

test "an edited copy after --raw -z is a copy" {
  raw = ":100644 100644 0ff3bbb a34cd8a C092{nul}m{nul}copy{nul}{nul}"
  text = "{raw}diff --git a/m b/copy\nsimilarity index 92%\ncopy from m\ncopy to copy\n"
    + "index 0ff3bbb..a34cd8a 100644\n--- a/m\n+++ b/copy\n{top_hunk}"
  patch = accepted(text)
  [file] = patch.files else panic("expected one file")
  expect file.change == :copied("m", "copy") and file.commentary == raw

  lines = patch.line_map()
  expect lines.forward("m", 5) == :place("m", 5)
  expect lines.back("copy", 6) == :place("m", 5)
}

test "a binary file after --numstat -z is found" {
  text = "-\t-\tp{nul}{nul}diff --git a/p b/p\nindex daa8f61..10f50c4 100644\n"
    + "Binary files a/p and b/p differ\n"
  patch = accepted(text)
  expect patch.files.map(file => (file.change, file.is_binary)) == [(:modified("p", "p"), true)]
  expect patch.line_map().forward("p", 1) == :unknown
}

test "each commit of --oneline -z has its first file" {
  text =
    "01ca74c Move it{nul}diff --git a/m b/n\nsimilarity index 100%\nrename from m\nrename to n\n"
      + "0b82ccd Run it{nul}diff --git a/n b/n\nold mode 100644\nnew mode 100755\n"
      + "603df78 Edit it{nul}diff --git a/n b/n\nindex 0ff3bbb..a34cd8a 100755\n"
      + "--- a/n\n+++ b/n\n{top_hunk}"
  patch = accepted(text)
  expect patch.files.size == 3
  [moved, run, edited] = patch.files else panic("expected three files")
  expect moved.change == :renamed("m", "n")
  expect run.change == :modified("n", "n") and run.new_mode == 0o100755 and run.hunks.is_empty()
  expect edited.change == :modified("n", "n") and edited.added_lines() == [1]
  expect_both_ways(patch.line_map(), ("m", 5), ("n", 6))
  expect error_of(text + "+more\n") == Error { line_number: 14, problem: :too_many_lines }
}

test "a colored header after a NUL is refused" {
  text =
    "Hi\n01ca74c Run it{nul}\u{1b}[1mdiff --git a/n b/n\u{1b}[m\n\u{1b}[1mold mode 100644\u{1b}[m\n"
  expect error_of(text) == Error { line_number: 2, problem: :colored_diff }
}

// --raw -z doesn't quote paths, so one can follow a NUL and look like a header.
test "a listed path isn't taken for the header" {
  path = "diff --git x"
  raw = ":100644 100755 0ff3bbb 0ff3bbb M{nul}{path}{nul}{nul}"
  text = "{raw}diff --git a/{path} b/{path}\nold mode 100644\nnew mode 100755\n"
  expect accepted(text).files.map(file => (file.path(), file.commentary))
    == [(path.bytes, raw.bytes)]
}

test "nothing else begins after a NUL" {
  rest = each(
    "diff --git a/x b/x\nis how it begins.\n",
    "@@ -1 +1 @@\n",
    "\u{1b}[36m@@ -1 +1 @@\n",
    "--- x\n+++ x\n",
    " diff --git a/x b/x\nold mode 100644\n",
  )

  text = "Hi{nul}{rest}"
  expect accepted(text).trailer == text
}
