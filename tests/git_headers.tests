// What a git header's fields say of its file, and where the header ends. Its paths are tested in
// git_names.tests.

import unidiff { Error, FileChange }
import ./helpers {
  accepted, changing_hunk, contradiction, error_of, expect_both_ways, file_of, new_modes, top_hunk,
  verdict,
}

test "git's lines belong to the file's header" {
  header = "diff --git a/x b/x\nindex 78981ab..61780cd 100644\n--- a/x\n+++ b/x\n"
  text = header + changing_hunk
  file = file_of(text)
  expect file.header == header and file.change == :modified("x", "x") and file.hunks.size == 1
  expect file.old_mode == 0o100644 and file.new_mode == 0o100644
}

test "a change of mode has no hunks" {
  file = file_of("diff --git a/x b/x\nold mode 100644\nnew mode 100755\n")
  expect file.old_mode == 0o100644 and file.new_mode == 0o100755 and file.hunks.is_empty()
}

test "the mode on the index line doesn't replace one that's stated" {
  changed = file_of("diff --git a/x b/x\n{new_modes}index 1..2 100644\n")
  expect changed.old_mode == 0o100644 and changed.new_mode == 0o100755
  link = file_of("diff --git a/x b/x\nnew file mode 120000\nindex 0..2 100644\n")
  expect link.old_mode is none and link.new_mode == 0o120000
  gone = file_of("diff --git a/x b/x\ndeleted file mode 120000\nindex 1..0 100644\n")
  expect gone.old_mode == 0o120000 and gone.new_mode is none
}

test "a second target doesn't replace a rename's first" {
  text = "diff --git a/x b/y\nrename from x\nrename to y\nrename to something shorter\n"
  expect error_of(text) == contradiction
}

const fields: List<Text> = [
  "old mode 100644",
  "new mode 100755",
  "new mode 120000",
  "new file mode 100755",
  "deleted file mode 120000",
  "index 1..2",
  "index 1..2 100644",
  "index 1..2 100755",
  "rename from x",
  "rename from y",
  "rename to x",
  "rename to y",
  "rename to z",
  "copy to z",
]

// What a header with these fields says of its file, or none if it's refused.
fn meaning_of(lines: [Text]) -> (FileChange, Int?, Int?)? {
  text = "diff --git a/x b/x\n{lines.join("\n")}\n"
  if error_of(text) is not none { return none }
  file = file_of(text)
  (file.change, file.old_mode, file.new_mode)
}

test "a header means the same in any order" {
  for a in fields {
    for b in fields {
      for c in fields {
        meaning = meaning_of([a, b, c])
        expect (a, b, c, meaning_of([b, a, c]), meaning_of([a, c, b]))
          == (a, b, c, meaning, meaning)
      }
    }
  }
}

test "a header means the same with either spelling of a rename's lines" {
  for a in fields {
    for b in fields {
      for c in fields {
        respelled = [a, b].map(line => {
          line.replace("rename from", "rename old").replace("rename to", "rename new")
        })

        expect (a, b, c, meaning_of(respelled + [c])) == (a, b, c, meaning_of([a, b, c]))
      }
    }
  }
}

test "a header means the same with a merge's note anywhere in it, whatever that says" {
  for a in fields {
    for b in fields + ["Binary files a/x and b/x differ"] {
      meaning = meaning_of([a, b])
      for words in fields {
        note = "remerge {words}"
        expect (a, b, meaning_of([note, a, b]), meaning_of([a, note, b]))
          == (a, b, meaning, meaning)
      }
    }
  }
}

test "spaces after a mode or a hash are ignored" {
  expect file_of("diff --git a/x b/x\nold mode 100644 \n").old_mode == 0o100644
  expect file_of("diff --git a/x b/x\nindex 1..2 \n").old_mode is none
}

test "an empty file can be created or deleted" {
  created = file_of("diff --git a/x b/x\nnew file mode 100644\nindex 0000000..e69de29\n")
  expect created.change == :created("x")
    and created.old_mode is none
    and created.new_mode == 0o100644
  deleted = file_of("diff --git a/x b/x\ndeleted file mode 120000\nindex e69de29..0000000\n")
  expect deleted.change == :deleted("x")
    and deleted.old_mode == 0o120000
    and deleted.new_mode is none
}

test "prose that mentions a git header is commentary" {
  expect accepted("diff --git a/x b/x\nis how it begins.\n").files.is_empty()
}

test "a broken git header is reported" {
  (rest, error) = each(
    ("old mode 9\n", Error { line_number: 2, problem: :bad_file_mode }),
    ("rename from \"x\n", Error { line_number: 2, problem: :bad_file_name }),
    ("index 1..2 rw\n", Error { line_number: 2, problem: :bad_file_mode }),
    (
      "new file mode 1\ndeleted file mode 1\n",
      Error { line_number: 1, problem: :conflicting_header },
    ),
    ("--- a/x\n+++ b/x\nprose\n", Error { line_number: 4, problem: :bad_hunk_header }),
    (
      "new file mode 1\n--- a/x\n+++ b/x\n@@ -0,0 +7 @@\n+a\n",
      Error { line_number: 5, problem: :gap_in_whole_file },
    ),
    ("index 1..2\n{changing_hunk}", Error { line_number: 3, problem: :hunk_without_file }),
  )

  expect error_of("diff --git a/x b/x\n{rest}") == error
}

test "a header that's cut short is a file with no hunks, unless it has both labels" {
  text = "diff --git a/f b/f\nindex 0ff3bbb..a34cd8a 100644\n--- a/f\n"
  patch = accepted(text)
  expect patch.files.map(file => (file.change, file.hunks.size)) == [(:modified("f", "f"), 0)]
  expect patch.trailer == "--- a/f\n"
  expect_both_ways(patch.line_map(), ("f", 5), ("f", 5))
  expect verdict("{text}+++ b/f\n") == "line 5: expected a hunk header, such as @@ -1,3 +1,4 @@"
}

test "a rename may be spelled the old way" {
  similarity = each("", "similarity index 100%\n")
  file = file_of("diff --git a/x b/y\n{similarity}rename old x\nrename new y\n")
  expect file.change == :renamed("x", "y") and file.hunks.is_empty()
}

test "a copy may change lines too" {
  text = "diff --git a/x b/y\ncopy from x\ncopy to y\n--- a/x\n+++ b/y\n{changing_hunk}"
  file = file_of(text)
  expect file.change == :copied("x", "y") and file.hunks.size == 1
  expect file.old_path() == "x" and file.new_path() == "y" and file.path() == "y"
}

test "a binary file has no hunks, and its data isn't commentary" {
  rest = each(
    "Binary files a/x and b/x differ\n",
    "Binary file x has changed\n",
    "GIT binary patch\nliteral 2\nJcmZQz0ssI600RI3\n\ndelta 1\nIcmZPo000310RR91\n\n",
  )

  text = "diff --git a/x b/x\nindex f76dd23..bdc955b 100644\n{rest}"
  file = file_of(text)
  expect file.is_binary and file.hunks.is_empty() and file.change == :modified("x", "x")
}

test "a binary file doesn't swallow the next one" {
  rest =
    each("Binary files a/x and b/x differ\n", "GIT binary patch\nliteral 2\nJcmZQz0ssI600RI3\n")
  text = "diff --git a/x b/x\n{rest}--- y\n+++ y\n{changing_hunk}"
  expect accepted(text).files.map(file => file.is_binary) == [true, false]
}

test "a binary file's header ends with its note" {
  prose = "new mode of work\n"
  expect accepted("diff --git a/x b/x\nBinary files a/x and b/x differ\n{prose}").trailer == prose
}

// `git log -L` follows a range of lines, so it gives only that part of a file that's created.

const first_line = "diff --git a/f b/f\n"
const excerpt = "--- /dev/null\n+++ b/f\n@@ -0,0 +7,3 @@\n+7\n+8\n+9\n"

test "a created file may be given in part" {
  text = first_line + excerpt
  [file] = accepted(text).files else panic("expected one file")
  expect file.change == :created("f") and file.added_lines() == [7, 8, 9]
}

test "its hunks may have gaps between them, but can't overlap" {
  text = "{first_line}{excerpt}@@ -0,0 +49 @@\n+49\n"
  expect accepted(text).files[0].added_lines() == [7, 8, 9, 49]
  expect error_of("{first_line}{excerpt}@@ -0,0 +9 @@\n+9\n")
    == Error { line_number: 8, problem: :overlapping_hunks }
}

test "it has to be whole if it has a new file's mode, or isn't from git" {
  expect error_of("{first_line}new file mode 100644\n{excerpt}")
    == Error { line_number: 5, problem: :gap_in_whole_file }
  expect error_of(excerpt) == Error { line_number: 3, problem: :gap_in_whole_file }
}

// `git show --remerge-diff` puts its notes on a file's conflicts in the file's header.

const merge = """
  diff --git a/d b/d
  deleted file mode 100644
  remerge CONFLICT (modify/delete): d deleted in one and modified in two.
  index f03f694..0000000
  --- a/d
  +++ /dev/null
  @@ -1 +0,0 @@
  -dd
  diff --git a/k b/k
  remerge CONFLICT (modify/delete): k deleted in one and modified in two.
  diff --git a/pic b/pic
  remerge warning: Cannot merge binary files: pic (one vs. two)
  remerge CONFLICT (content): Merge conflict in pic
  index 40f94cf..2bc11b0 100644
  Binary files a/pic and b/pic differ
  diff --git a/x b/y
  similarity index 68%
  rename from x
  rename to y
  remerge CONFLICT (content): Merge conflict in x
  index 53ad60c..5ff079d 100644
  --- a/x
  +++ b/y
  {top_hunk}
  """

test "each file of a merge is reported once" {
  patch = accepted(merge)
  expect patch.files.map(file => (file.change, file.hunks.size, file.is_binary)) == [
    (:deleted("d"), 1, false),
    (:modified("k", "k"), 0, false),
    (:modified("pic", "pic"), 0, true),
    (:renamed("x", "y"), 1, false),
  ]

  expect patch.files.all(file => file.commentary.is_empty()) and patch.trailer.is_empty()
  expect patch.files[2].old_mode == 0o100644 and patch.files[2].new_mode == 0o100644
}

test "its lines can be followed" {
  patch = accepted(merge)
  lines = patch.line_map()
  expect_both_ways(lines, ("x", 1), ("y", 2))
  expect lines.forward("pic", 1) == :unknown
  expect lines.forward("k", 1) == :place("k", 1)
}
