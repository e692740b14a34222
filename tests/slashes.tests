// A prefix takes its whole run of slashes with it.

import ./helpers { accepted, change_of, rename_fields, top_hunk }

test "src:// and dst:// don't make a path absolute" {
  text = "diff --git src://x dst://y\n{rename_fields("x", "y")}Next\n"
    + "diff --git src://d dst://d\ndeleted file mode 100644\nindex 4bcfe98..0000000\n"
    + "--- src://d\n+++ /dev/null\n@@ -1 +0,0 @@\n-d\n"
    + "diff --git src://y dst://y\nindex 0ff3bbb..a34cd8a 100644\n--- src://y\n+++ dst://y\n{top_hunk}"
  patch = accepted(text)
  expect patch.files.map(file => file.change)
    == [:renamed("x", "y"), :deleted("d"), :modified("y", "y")]

  lines = patch.line_map()
  expect lines.forward("x", 5) == :place("y", 6)
  expect lines.forward("d", 1) == :gone(1, 1)
  expect lines.back("y", 1) == :gone(2, 1)
}

test "a rename under them keeps its submodule's folder" {
  expect change_of("diff --git src://m/x dst://m/y\n{rename_fields("x", "y")}")
    == :renamed("m/x", "m/y")
}

test "a plain diff's a/ and b/ take their slashes too" {
  expect change_of("--- a//f\n+++ b//f\n{top_hunk}") == :modified("f", "f")
}

test "an absolute path with no prefix stays absolute" {
  expect change_of("--- /srv/f\n+++ /srv/f\n{top_hunk}") == :modified("/srv/f", "/srv/f")
}

test "a rename's absolute path doesn't lend its slash to a prefix" {
  expect change_of("diff --git a/x a/y\nrename from /x\nrename to y\n") == :renamed("/x", "y")
}
