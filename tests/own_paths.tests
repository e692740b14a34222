// A git header that changes a mode, or creates, deletes, renames or copies a file, is reported
// under that file's own path or refused.

import ./helpers {
  accepted, change_of, changing_hunk, contradiction, error_of, new_modes, removing_hunk,
  rename_fields, top_hunk,
}

test "a plain diff doesn't take over a change of mode" {
  executable = "diff --git a/run.sh b/run.sh\nold mode 100644\nnew mode 100755\n"
  plain = "--- a/y\n+++ b/y\n{changing_hunk}"
  expect error_of(executable + plain) == contradiction

  apart = "{executable}\n{plain}"
  [script, other] = accepted(apart).files else panic("expected two files")
  expect script.path() == "run.sh" and script.hunks.is_empty()
  expect script.old_mode == 0o100644 and script.new_mode == 0o100755
  expect other.path() == "y" and other.added_lines() == [1]
  expect other.old_mode is none and other.new_mode is none
}

test "nor an empty file that's created" {
  empty = "diff --git a/e b/e\nnew file mode 100644\nindex 0000000..e69de29\n"
  expect error_of("{empty}--- /dev/null\n+++ b/y\n{top_hunk}") == contradiction
}

test "beside /dev/null, a piece of a path doesn't fit a line that gives the path twice" {
  names = each("a/my file b/my file", `a/my file "b/my file"`)
  index = each("index e69de29..0000000\n", "index 7898192..0000000\n", "")
  header = "diff --git {names}\ndeleted file mode 100644\n{index}"
  expect error_of("{header}--- a/my\n+++ /dev/null\n{removing_hunk}") == contradiction
  expect change_of("{header}--- a/my file\n+++ /dev/null\n{removing_hunk}") == :deleted("my file")
}

test "the same goes for a file that's created" {
  header = "diff --git a/my file b/my file\nnew file mode 100644\nindex 0000000..e69de29\n"
  expect error_of("{header}--- /dev/null\n+++ file\n{top_hunk}") == contradiction
  expect change_of("{header}--- /dev/null\n+++ b/my file\n{top_hunk}") == :created("my file")
}

// Git writes this line for x with --dst-prefix='b/x b/x b/', or with --src-prefix='a/x b/x b/'.
test "a line that only seems to give one path twice is accepted if git could have written it" {
  (hash, is_from_git) = each(("7898192", true), ("e69de29", false), ("473a0f4c", false))
  top = "diff --git a/x b/x b/x b/x\n"
  deletion =
    "{top}deleted file mode 100644\nindex {hash}..0000000\n--- a/x\n+++ /dev/null\n{removing_hunk}"
  creation = "{top}new file mode 100644\nindex 0000000..{hash}\n--- /dev/null\n+++ b/x\n{top_hunk}"
  if is_from_git {
    expect change_of(deletion) == :deleted("x") and change_of(creation) == :created("x")
  } else {
    expect error_of(deletion) == contradiction and error_of(creation) == contradiction
  }

  expect error_of("{top}deleted file mode 100644\n--- a/x\n+++ /dev/null\n{removing_hunk}")
    == contradiction
}

test "the labels still win if the only mode is on the index line" {
  expect change_of("diff --git a/x b/x\nindex 1..2 100644\n--- a/y\n+++ b/y\n{changing_hunk}")
    == :modified("y", "y")
}

test "a rename's first line has to name its files" {
  rest = each("", "--- a/p\n+++ b/q\n{changing_hunk}")
  expect error_of("diff --git {each("a/x b/y", "a/p b/y")}\n{rename_fields("p", "q")}{rest}")
    == contradiction
}

test "it may do so in a submodule, or under longer prefixes" {
  expect change_of("diff --git a/sub/p b/sub/q\n{rename_fields("p", "q")}")
    == :renamed("sub/p", "sub/q")
  expect change_of("diff --git x/old/p x/new/q\n{rename_fields("p", "q")}") == :renamed("p", "q")
}

test "a first line that lacks the source doesn't name a rename" {
  names = each("a/sub/z b/sub/q", "q", "a/top b/q", `"a/p b/q`, `"a/p x" b/q`)
  expect error_of("diff --git {names}\n{rename_fields("p", "q")}") == contradiction
}

test "any split of the first line that fits will do" {
  (old_label, new_label) = each(("a/x b/y", "b/z"), ("x b/y", "z"))
  expect change_of(
    "diff --git a/x b/y b/z\n{new_modes}--- {old_label}\t\n+++ {new_label}\n{changing_hunk}"
  ) == :modified("x b/y", "z")
  expect change_of("diff --git a/x b/y b/z\nrename from x\nrename to y b/z\n")
    == :renamed("x", "y b/z")
}

test "that goes for a rename whose first split puts it in a submodule, and its labels don't" {
  header = "diff --git a/x long/x b/x b/x long/q\nrename from x b/x\nrename to q\n"
  expect change_of(header) == :renamed("x long/x b/x", "x long/q")
  expect change_of("{header}--- a/x b/x\t\n+++ b/q\n{changing_hunk}") == :renamed("x b/x", "q")
}

test "a path that only looks like /dev/null once its prefix is gone doesn't fit any other" {
  labels = "--- a//dev/null\n+++ b//dev/null\n"
  expect error_of("diff --git a/x b/x\nnew mode 100755\n{labels}{changing_hunk}") == contradiction
}
