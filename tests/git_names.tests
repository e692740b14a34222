// Which paths a git header gives its file. These cases are written by hand, and are in the order
// that the reader decides. generated_names.tests and names_model.tests draw many more.

import unidiff { Error }
import ./helpers {
  accepted, adding_top, change_of, changing_hunk, contradiction, error_of, expect_both_ways,
  file_of, new_modes, removing_hunk, rename_fields, top_hunk, verdict,
}

// Where a label's name ends. `git log -L` writes names with no quotes and no tab after them.

const timed = "run 2026-05-01 10:00:00 +0200"
const second_line_hunk = "@@ -2,1 +2,1 @@\n-2\n+b\n"

test "a name may have a time or a tab in it" {
  name = each(timed, "p\tq")
  top = "diff --git a/{name} b/{name}\n"
  text = "{top}--- a/{name}\n+++ b/{name}\n{second_line_hunk}"
  patch = accepted(text)
  expect patch.files[0].change == :modified(name.bytes, name.bytes)
  expect patch.line_map().forward(name, 2) == :gone(0, 2)
  expect accepted("{top}--- /dev/null\n+++ b/{name}\n@@ -0,0 +1 @@\n+top\n").files[0].change
    == :created(name.bytes)
}

test "a time that isn't on the first line is a date" {
  expect accepted(
    "diff --git a/run b/run\n--- a/{timed}\n+++ b/{timed}\n{second_line_hunk}"
  ).files[0].change == :modified("run", "run")
}

test "no name keeps the CR of its line" {
  cafe = `caf\303\251`
  text = (
    "Move it\u{0}diff --git a/my x \"b/{cafe}\"\nrename from my x\nrename to \"{cafe}\"\n"
      + "remerge CONFLICT\n--- a/my x\t\n+++ \"b/{cafe}\"\n{top_hunk}"
      + "diff --git a/{timed} b/{timed}\n--- a/{timed}\n+++ b/{timed}\n{top_hunk}"
  ).replace("\n", "\r\n")
  patch = accepted(text)
  expect patch.files.map(file => file.change)
    == [:renamed("my x", "café"), :modified(timed.bytes, timed.bytes)]
  for file in patch.files {
    expect file.hunks.size == 1 and file.hunks[0].lines.map(line => line.text) == ["top\r"]
  }

  expect patch.line_map().forward("my x", 5) == :place("café", 6)
}

// A rename's or a copy's paths.

test "a rename needs no hunks, and its own lines give its paths" {
  text =
    "diff --git a/x b/y \"b/\\tz\"\nsimilarity index 100%\nrename from x b/y\nrename to \"\\tz\"\n"
  file = file_of(text)
  expect file.change == :renamed("x b/y", "\tz") and file.hunks.is_empty()
  expect file.old_path() == "x b/y" and file.new_path() == "\tz" and file.path() == "\tz"
}

test "a rename outside a repository may have absolute paths" {
  text = "diff --git a/p/x b/q/y\nrename from /p/x\nrename to /q/y\n--- a/p/x\n+++ b/q/y\n{changing_hunk}"
  expect change_of(text) == :renamed("/p/x", "/q/y")
}

test "a rename's absolute paths needn't have prefixes" {
  text = "diff --git p/x q/y\nrename from /p/x\nrename to /q/y\n--- p/x\n+++ q/y\n{changing_hunk}"
  expect change_of(text) == :renamed("/p/x", "/q/y")
}

test "a rename's absolute path doesn't lend its slash to a prefix" {
  expect change_of("diff --git a/x a/y\nrename from /x\nrename to y\n") == :renamed("/x", "y")
}

test "a rename in a submodule has the submodule's folder, as its other files do" {
  rest = each("", "--- a/sub/x\n+++ b/sub/y\n{changing_hunk}")
  expect change_of("diff --git a/sub/x b/sub/y\nrename from x\nrename to y\n{rest}")
    == :renamed("sub/x", "sub/y")
}

test "a rename under src:// and dst:// keeps its submodule's folder" {
  expect change_of("diff --git src://m/x dst://m/y\n{rename_fields("x", "y")}")
    == :renamed("m/x", "m/y")
}

test "a rename's prefixes aren't taken for a submodule" {
  names = each("src://x dst://y", "old/1/x new/2/y")
  expect change_of("diff --git {names}\nrename from x\nrename to y\n") == :renamed("x", "y")
}

test "a rename's first line has to name its files" {
  rest = each("", "--- a/p\n+++ b/q\n{changing_hunk}")
  expect error_of("diff --git {each("a/x b/y", "a/p b/y")}\n{rename_fields("p", "q")}{rest}")
    == contradiction
}

test "it may do so in a submodule, or under longer prefixes" {
  expect change_of("diff --git a/sub/p b/sub/q\n{rename_fields("p", "q")}")
    == :renamed("sub/p", "sub/q")
  expect change_of("diff --git x/old/p x/new/q\n{rename_fields("p", "q")}") == :renamed("p", "q")
}

test "a first line that lacks the source doesn't name a rename" {
  names = each("a/sub/z b/sub/q", "q", "a/top b/q", `"a/p b/q`, `"a/p x" b/q`)
  expect error_of("diff --git {names}\n{rename_fields("p", "q")}") == contradiction
}

test "a rename that contradicts itself is reported" {
  rest = each(
    "rename from x\n",
    "rename to y\n",
    "rename from x\ncopy to y\n",
    "copy from x\nrename to y\n",
    "rename from x\nrename to y\nnew file mode 100644\n",
    "rename from x\nrename to y\n--- a/x\n+++ b/key\n{changing_hunk}",
    "rename from x\nrename to y\n--- a/ax\n+++ b/ay\n{changing_hunk}",
    "rename from x\nrename to y\n--- a/z\n+++ b/y\n{changing_hunk}",
  )

  expect error_of("diff --git a/x b/y\n{rest}") == contradiction
}

// A header with a mode of its own has to agree with its labels.

test "a plain diff doesn't take over a change of mode" {
  executable = "diff --git a/run.sh b/run.sh\nold mode 100644\nnew mode 100755\n"
  plain = "--- a/y\n+++ b/y\n{changing_hunk}"
  expect error_of(executable + plain) == contradiction

  apart = "{executable}\n{plain}"
  [script, other] = accepted(apart).files else panic("expected two files")
  expect script.path() == "run.sh" and script.hunks.is_empty()
  expect script.old_mode == 0o100644 and script.new_mode == 0o100755
  expect other.path() == "y" and other.added_lines() == [1]
  expect other.old_mode is none and other.new_mode is none
}

test "nor an empty file that's created" {
  empty = "diff --git a/e b/e\nnew file mode 100644\nindex 0000000..e69de29\n"
  expect error_of("{empty}--- /dev/null\n+++ b/y\n{top_hunk}") == contradiction
}

test "beside /dev/null, a piece of a path doesn't fit a line that gives the path twice" {
  names = each("a/my file b/my file", `a/my file "b/my file"`)
  index = each("index e69de29..0000000\n", "index 7898192..0000000\n", "")
  header = "diff --git {names}\ndeleted file mode 100644\n{index}"
  expect error_of("{header}--- a/my\n+++ /dev/null\n{removing_hunk}") == contradiction
  expect change_of("{header}--- a/my file\n+++ /dev/null\n{removing_hunk}") == :deleted("my file")
}

test "the same goes for a file that's created" {
  header = "diff --git a/my file b/my file\nnew file mode 100644\nindex 0000000..e69de29\n"
  expect error_of("{header}--- /dev/null\n+++ file\n{top_hunk}") == contradiction
  expect change_of("{header}--- /dev/null\n+++ b/my file\n{top_hunk}") == :created("my file")
}

// Git writes this line for x with --dst-prefix='b/x b/x b/', or with --src-prefix='a/x b/x b/'.
test "a line that only seems to give one path twice is accepted if git could have written it" {
  (hash, is_from_git) = each(("7898192", true), ("e69de29", false), ("473a0f4c", false))
  top = "diff --git a/x b/x b/x b/x\n"
  deletion =
    "{top}deleted file mode 100644\nindex {hash}..0000000\n--- a/x\n+++ /dev/null\n{removing_hunk}"
  creation = "{top}new file mode 100644\nindex 0000000..{hash}\n--- /dev/null\n+++ b/x\n{top_hunk}"
  if is_from_git {
    expect change_of(deletion) == :deleted("x") and change_of(creation) == :created("x")
  } else {
    expect error_of(deletion) == contradiction and error_of(creation) == contradiction
  }

  expect error_of("{top}deleted file mode 100644\n--- a/x\n+++ /dev/null\n{removing_hunk}")
    == contradiction
}

test "of two index lines, the last says whether git could have written it" {
  top = "diff --git a/x b/x b/x b/x\ndeleted file mode 100644\n"
  (empty, full) = ("index e69de29..0000000\n", "index 7898192..0000000\n")
  rest = "--- a/x\n+++ /dev/null\n{removing_hunk}"
  expect change_of("{top}{empty}{full}{rest}") == :deleted("x")
  expect verdict("{top}{full}{empty}{rest}") == "line 1: the file's header contradicts itself"
}

// With no old prefix and the new prefix "b/x x/", the line also splits into "x b/x" and "x/x".
test "git's own names agree even if another split gives one path twice" {
  header = "diff --git x b/x x/x\ndeleted file mode 100644\nindex 7898192..0000000\n"
  expect change_of("{header}--- x\n+++ /dev/null\n{removing_hunk}") == :deleted("x")
}

test "a path that only looks like /dev/null once its prefix is gone doesn't fit any other" {
  labels = "--- a//dev/null\n+++ b//dev/null\n"
  expect error_of("diff --git a/x b/x\nnew mode 100755\n{labels}{changing_hunk}") == contradiction
}

test "any split of the first line that fits will do" {
  (old_label, new_label) = each(("a/x b/y", "b/z"), ("x b/y", "z"))
  expect change_of(
    "diff --git a/x b/y b/z\n{new_modes}--- {old_label}\t\n+++ {new_label}\n{changing_hunk}"
  ) == :modified("x b/y", "z")
  expect change_of("diff --git a/x b/y b/z\nrename from x\nrename to y b/z\n")
    == :renamed("x", "y b/z")
}

test "that goes for a rename whose first split puts it in a submodule, and its labels don't" {
  header = "diff --git a/x long/x b/x b/x long/q\nrename from x b/x\nrename to q\n"
  expect change_of(header) == :renamed("x long/x b/x", "x long/q")
  expect change_of("{header}--- a/x b/x\t\n+++ b/q\n{changing_hunk}") == :renamed("x b/x", "q")
}

// Which names are taken.

test "the labels decide between names" {
  text =
    "diff --git {each("a/x b/y b/z", "a/stale b/stale")}\n--- a/x b/y\t\n+++ b/z\n{changing_hunk}"
  expect change_of(text) == :modified("x b/y", "z")
}

test "the labels still win if the only mode is on the index line" {
  expect change_of("diff --git a/x b/x\nindex 1..2 100644\n--- a/y\n+++ b/y\n{changing_hunk}")
    == :modified("y", "y")
}

test "the names on the first line are told apart, whatever their prefixes" {
  (names, old_path, new_path) = each(
    ("a/x y b/x y", "x y", "x y"),
    ("a/x b/y b/x b/y", "x b/y", "x b/y"),
    ("a/x y a/x y", "a/x y", "a/x y"),
    ("i/x y w/x y", "x y", "x y"),
    ("old/x newer/x", "x", "x"),
    ("a/x b/y a bcd e", "x", "y a bcd e"),
    ("a/x y b/z", "x y", "z"),
    ("b/x y a/z", "x y", "z"),
    (`"a/\303\251" "b/\303\251"`, "é", "é"),
    (`a/x y "b/\t"`, "x y", "\t"),
    (`"a/\t" b/x y`, "\t", "x y"),
  )

  expect change_of("diff --git {names}\n{new_modes}") == :modified(old_path.bytes, new_path.bytes)
}

test "names that can't be told apart are reported" {
  names = each("a/x b/y b/z", "x", `"a/x"`, `a/x "b/x" y`)
  expect error_of("diff --git {names}\n{new_modes}")
    == Error { line_number: 1, problem: :bad_file_name }
}

test "under prefixes of two folders, names are only told apart if they have no spaces" {
  expect change_of("diff --git v1/old/run.sh v2/new/run.sh\n{new_modes}")
    == :modified("v1/old/run.sh", "v2/new/run.sh")
  expect verdict("diff --git v1/old/my run.sh v2/new/my run.sh\n{new_modes}")
    == "line 1: the file's name can't be read"
}

// The prefixes that they lose.

test "a created file loses its prefix, and nothing else" {
  (names, label) = each(("a/b/x b/b/x", "b/b/x"), ("b/x b/x", "b/x"), ("c/b/x i/b/x", "i/b/x"))
  text =
    "diff --git {names}\n{each("", "new file mode 100644\n")}--- /dev/null\n+++ {label}\n{top_hunk}"
  expect change_of(text) == :created("b/x")
}

test "a name with a space loses prefixes of different sizes" {
  first_line = "diff --git original/x y new/x y\n"
  expect change_of("{first_line}--- /dev/null\n+++ new/x y\t\n{top_hunk}") == :created("x y")
  expect change_of(first_line + new_modes) == :modified("x y", "x y")
}

test "src:// and dst:// don't make a path absolute" {
  text = "diff --git src://x dst://y\n{rename_fields("x", "y")}Next\n"
    + "diff --git src://d dst://d\ndeleted file mode 100644\nindex 4bcfe98..0000000\n"
    + "--- src://d\n+++ /dev/null\n@@ -1 +0,0 @@\n-d\n"
    + "diff --git src://y dst://y\nindex 0ff3bbb..a34cd8a 100644\n--- src://y\n+++ dst://y\n{top_hunk}"
  patch = accepted(text)
  expect patch.files.map(file => file.change)
    == [:renamed("x", "y"), :deleted("d"), :modified("y", "y")]

  lines = patch.line_map()
  expect lines.forward("x", 5) == :place("y", 6)
  expect lines.forward("d", 1) == :gone(1, 1)
  expect lines.back("y", 1) == :gone(2, 1)
}

test "names that keep their prefixes stay as they were written" {
  text = "diff --git src://old/f dst://new/f\nindex 0ff3bbb..a34cd8a 100644\n"
    + adding_top("src://old/f", "dst://new/f")
  expect change_of(text) == :modified("src://old/f", "dst://new/f")
  expect_both_ways(accepted(text).line_map(2), ("f", 5), ("f", 6))
}
