// `git show --remerge-diff` puts its notes on a file's conflicts in the file's header.

import ./helpers { accepted, expect_both_ways, top_hunk }

const merge = """
  diff --git a/d b/d
  deleted file mode 100644
  remerge CONFLICT (modify/delete): d deleted in one and modified in two.
  index f03f694..0000000
  --- a/d
  +++ /dev/null
  @@ -1 +0,0 @@
  -dd
  diff --git a/k b/k
  remerge CONFLICT (modify/delete): k deleted in one and modified in two.
  diff --git a/pic b/pic
  remerge warning: Cannot merge binary files: pic (one vs. two)
  remerge CONFLICT (content): Merge conflict in pic
  index 40f94cf..2bc11b0 100644
  Binary files a/pic and b/pic differ
  diff --git a/x b/y
  similarity index 68%
  rename from x
  rename to y
  remerge CONFLICT (content): Merge conflict in x
  index 53ad60c..5ff079d 100644
  --- a/x
  +++ b/y
  {top_hunk}
  """

test "each file of a merge is reported once" {
  patch = accepted(merge)
  expect patch.files.map(file => (file.change, file.hunks.size, file.is_binary)) == [
    (:deleted("d"), 1, false),
    (:modified("k", "k"), 0, false),
    (:modified("pic", "pic"), 0, true),
    (:renamed("x", "y"), 1, false),
  ]

  expect patch.files.all(file => file.commentary.is_empty()) and patch.trailer.is_empty()
  expect patch.files[2].old_mode == 0o100644 and patch.files[2].new_mode == 0o100644
}

test "its lines can be followed" {
  patch = accepted(merge)
  lines = patch.line_map()
  expect_both_ways(lines, ("x", 1), ("y", 2))
  expect lines.forward("pic", 1) == :unknown
  expect lines.forward("k", 1) == :place("k", 1)
}
