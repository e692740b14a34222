import unidiff { Error, FileChange }
import ./helpers {
  accepted, change_of, changing_hunk, contradiction, error_of, file_of, new_modes, top_hunk,
}

test "git's lines belong to the file's header" {
  header = "diff --git a/x b/x\nindex 78981ab..61780cd 100644\n--- a/x\n+++ b/x\n"
  text = header + changing_hunk
  file = file_of(text)
  expect file.header == header and file.change == :modified("x", "x") and file.hunks.size == 1
  expect file.old_mode == 0o100644 and file.new_mode == 0o100644
}

test "a change of mode has no hunks" {
  file = file_of("diff --git a/x b/x\nold mode 100644\nnew mode 100755\n")
  expect file.old_mode == 0o100644 and file.new_mode == 0o100755 and file.hunks.is_empty()
}

test "the mode on the index line doesn't replace one that's stated" {
  changed = file_of("diff --git a/x b/x\n{new_modes}index 1..2 100644\n")
  expect changed.old_mode == 0o100644 and changed.new_mode == 0o100755
  link = file_of("diff --git a/x b/x\nnew file mode 120000\nindex 0..2 100644\n")
  expect link.old_mode is none and link.new_mode == 0o120000
  gone = file_of("diff --git a/x b/x\ndeleted file mode 120000\nindex 1..0 100644\n")
  expect gone.old_mode == 0o120000 and gone.new_mode is none
}

test "a second target doesn't replace a rename's first" {
  text = "diff --git a/x b/y\nrename from x\nrename to y\nrename to something shorter\n"
  expect error_of(text) == contradiction
}

const fields: List<Text> = [
  "old mode 100644",
  "new mode 100755",
  "new mode 120000",
  "new file mode 100755",
  "deleted file mode 120000",
  "index 1..2",
  "index 1..2 100644",
  "index 1..2 100755",
  "rename from x",
  "rename from y",
  "rename to x",
  "rename to y",
  "rename to z",
  "copy to z",
]

// What a header with these fields says of its file, or none if it's refused.
fn meaning_of(lines: [Text]) -> (FileChange, Int?, Int?)? {
  text = "diff --git a/x b/x\n{lines.join("\n")}\n"
  if error_of(text) is not none { return none }
  file = file_of(text)
  (file.change, file.old_mode, file.new_mode)
}

test "a header means the same in any order" {
  for a in fields {
    for b in fields {
      for c in fields {
        meaning = meaning_of([a, b, c])
        expect (a, b, c, meaning_of([b, a, c]), meaning_of([a, c, b]))
          == (a, b, c, meaning, meaning)
      }
    }
  }
}

test "a header means the same with either spelling of a rename's lines" {
  for a in fields {
    for b in fields {
      for c in fields {
        respelled = [a, b].map(line => {
          line.replace("rename from", "rename old").replace("rename to", "rename new")
        })

        expect (a, b, c, meaning_of(respelled + [c])) == (a, b, c, meaning_of([a, b, c]))
      }
    }
  }
}

test "a header means the same with a merge's note anywhere in it, whatever that says" {
  for a in fields {
    for b in fields + ["Binary files a/x and b/x differ"] {
      meaning = meaning_of([a, b])
      for words in fields {
        note = "remerge {words}"
        expect (a, b, meaning_of([note, a, b]), meaning_of([a, note, b]))
          == (a, b, meaning, meaning)
      }
    }
  }
}

test "spaces after a mode or a hash are ignored" {
  expect file_of("diff --git a/x b/x\nold mode 100644 \n").old_mode == 0o100644
  expect file_of("diff --git a/x b/x\nindex 1..2 \n").old_mode is none
}

test "an empty file can be created or deleted" {
  created = file_of("diff --git a/x b/x\nnew file mode 100644\nindex 0000000..e69de29\n")
  expect created.change == :created("x")
    and created.old_mode is none
    and created.new_mode == 0o100644
  deleted = file_of("diff --git a/x b/x\ndeleted file mode 120000\nindex e69de29..0000000\n")
  expect deleted.change == :deleted("x")
    and deleted.old_mode == 0o120000
    and deleted.new_mode is none
}

test "the names on the first line are told apart, whatever their prefixes" {
  (names, old_path, new_path) = each(
    ("a/x y b/x y", "x y", "x y"),
    ("a/x b/y b/x b/y", "x b/y", "x b/y"),
    ("a/x y a/x y", "a/x y", "a/x y"),
    ("i/x y w/x y", "x y", "x y"),
    ("old/x newer/x", "x", "x"),
    ("a/x b/y a bcd e", "x", "y a bcd e"),
    ("a/x y b/z", "x y", "z"),
    ("b/x y a/z", "x y", "z"),
    (`"a/\303\251" "b/\303\251"`, "é", "é"),
    (`a/x y "b/\t"`, "x y", "\t"),
    (`"a/\t" b/x y`, "\t", "x y"),
  )

  expect change_of("diff --git {names}\n{new_modes}") == :modified(old_path.bytes, new_path.bytes)
}

test "names that can't be told apart are reported" {
  names = each("a/x b/y b/z", "x", `"a/x"`, `a/x "b/x" y`)
  expect error_of("diff --git {names}\n{new_modes}")
    == Error { line_number: 1, problem: :bad_file_name }
}

test "the labels decide between names" {
  text =
    "diff --git {each("a/x b/y b/z", "a/stale b/stale")}\n--- a/x b/y\t\n+++ b/z\n{changing_hunk}"
  expect change_of(text) == :modified("x b/y", "z")
}

test "a created file loses its prefix, and nothing else" {
  (names, label) = each(("a/b/x b/b/x", "b/b/x"), ("b/x b/x", "b/x"), ("c/b/x i/b/x", "i/b/x"))
  text =
    "diff --git {names}\n{each("", "new file mode 100644\n")}--- /dev/null\n+++ {label}\n{top_hunk}"
  expect change_of(text) == :created("b/x")
}

test "a name with a space loses prefixes of different sizes" {
  first_line = "diff --git original/x y new/x y\n"
  expect change_of("{first_line}--- /dev/null\n+++ new/x y\t\n{top_hunk}") == :created("x y")
  expect change_of(first_line + new_modes) == :modified("x y", "x y")
}

test "prose that mentions a git header is commentary" {
  expect accepted("diff --git a/x b/x\nis how it begins.\n").files.is_empty()
}

test "a broken git header is reported" {
  (rest, error) = each(
    ("old mode 9\n", Error { line_number: 2, problem: :bad_file_mode }),
    ("rename from \"x\n", Error { line_number: 2, problem: :bad_file_name }),
    ("index 1..2 rw\n", Error { line_number: 2, problem: :bad_file_mode }),
    (
      "new file mode 1\ndeleted file mode 1\n",
      Error { line_number: 1, problem: :conflicting_header },
    ),
    ("--- a/x\n+++ b/x\nprose\n", Error { line_number: 4, problem: :bad_hunk_header }),
    (
      "new file mode 1\n--- a/x\n+++ b/x\n@@ -0,0 +7 @@\n+a\n",
      Error { line_number: 5, problem: :gap_in_whole_file },
    ),
    ("index 1..2\n{changing_hunk}", Error { line_number: 3, problem: :hunk_without_file }),
  )

  expect error_of("diff --git a/x b/x\n{rest}") == error
}

test "a rename needs no hunks, and its own lines give its paths" {
  text =
    "diff --git a/x b/y \"b/\\tz\"\nsimilarity index 100%\nrename from x b/y\nrename to \"\\tz\"\n"
  file = file_of(text)
  expect file.change == :renamed("x b/y", "\tz") and file.hunks.is_empty()
  expect file.old_path() == "x b/y" and file.new_path() == "\tz" and file.path() == "\tz"
}

test "a rename may be spelled the old way" {
  similarity = each("", "similarity index 100%\n")
  file = file_of("diff --git a/x b/y\n{similarity}rename old x\nrename new y\n")
  expect file.change == :renamed("x", "y") and file.hunks.is_empty()
}

test "a rename outside a repository may have absolute paths" {
  text = "diff --git a/p/x b/q/y\nrename from /p/x\nrename to /q/y\n--- a/p/x\n+++ b/q/y\n{changing_hunk}"
  expect change_of(text) == :renamed("/p/x", "/q/y")
}

test "a rename's absolute paths needn't have prefixes" {
  text = "diff --git p/x q/y\nrename from /p/x\nrename to /q/y\n--- p/x\n+++ q/y\n{changing_hunk}"
  expect change_of(text) == :renamed("/p/x", "/q/y")
}

test "a rename in a submodule has the submodule's folder, as its other files do" {
  rest = each("", "--- a/sub/x\n+++ b/sub/y\n{changing_hunk}")
  expect change_of("diff --git a/sub/x b/sub/y\nrename from x\nrename to y\n{rest}")
    == :renamed("sub/x", "sub/y")
}

test "a rename's prefixes aren't taken for a submodule" {
  names = each("src://x dst://y", "old/1/x new/2/y")
  expect change_of("diff --git {names}\nrename from x\nrename to y\n") == :renamed("x", "y")
}

test "a copy may change lines too" {
  text = "diff --git a/x b/y\ncopy from x\ncopy to y\n--- a/x\n+++ b/y\n{changing_hunk}"
  file = file_of(text)
  expect file.change == :copied("x", "y") and file.hunks.size == 1
  expect file.old_path() == "x" and file.new_path() == "y" and file.path() == "y"
}

test "a rename that contradicts itself is reported" {
  rest = each(
    "rename from x\n",
    "rename to y\n",
    "rename from x\ncopy to y\n",
    "copy from x\nrename to y\n",
    "rename from x\nrename to y\nnew file mode 100644\n",
    "rename from x\nrename to y\n--- a/x\n+++ b/key\n{changing_hunk}",
    "rename from x\nrename to y\n--- a/ax\n+++ b/ay\n{changing_hunk}",
    "rename from x\nrename to y\n--- a/z\n+++ b/y\n{changing_hunk}",
  )

  expect error_of("diff --git a/x b/y\n{rest}") == contradiction
}

test "a binary file has no hunks, and its data isn't commentary" {
  rest = each(
    "Binary files a/x and b/x differ\n",
    "Binary file x has changed\n",
    "GIT binary patch\nliteral 2\nJcmZQz0ssI600RI3\n\ndelta 1\nIcmZPo000310RR91\n\n",
  )

  text = "diff --git a/x b/x\nindex f76dd23..bdc955b 100644\n{rest}"
  file = file_of(text)
  expect file.is_binary and file.hunks.is_empty() and file.change == :modified("x", "x")
}

test "a binary file doesn't swallow the next one" {
  rest =
    each("Binary files a/x and b/x differ\n", "GIT binary patch\nliteral 2\nJcmZQz0ssI600RI3\n")
  text = "diff --git a/x b/x\n{rest}--- y\n+++ y\n{changing_hunk}"
  expect accepted(text).files.map(file => file.is_binary) == [true, false]
}

test "a binary file's header ends with its note" {
  prose = "new mode of work\n"
  expect accepted("diff --git a/x b/x\nBinary files a/x and b/x differ\n{prose}").trailer == prose
}
