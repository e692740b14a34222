// Writes headers for generated paths. Whatever happens to a file, it's given its true path.

import unidiff { FileChange }
import ./helpers {
  accepted, change_of, changing_hunk, contradiction, error_of, new_modes, removing_hunk, top_hunk,
}

// These can make a path look like two, or like one with a prefix.
table Piece | text: Str {
  letter    | "x"
  space     | " x"
  folder    | "/x"
  old_start | " a/x"
  new_start | " b/x"
}

fn path_of(first: Str, pieces: [Piece]) -> Text { first + pieces.map(piece => piece.text).join("") }

table Prefixes | before: Str | after: Str {
  usual        | "a/"        | "b/"
  swapped      | "b/"        | "a/"
  omitted      | ""          | ""
  mnemonic     | "i/"        | "w/"
  shrinking    | "original/" | "new/"
  growing      | "old/"      | "proposed/"
  like_urls    | "src://"    | "dst://"
  long_first   | "a////"     | "b/"
  long_second  | "b/"        | "a////"
}

test "a file that stays in its place loses just its prefixes" (pieces: List<Piece>) {
  prefixes = each(Prefixes.all)
  path = path_of("x", pieces)
  (old_name, new_name) = ("{prefixes.before}{path}", "{prefixes.after}{path}")
  top = "diff --git {old_name} {new_name}\n"
  modified: FileChange = :modified(path.bytes, path.bytes)
  expect change_of("{top}{new_modes}") == modified
  expect change_of("{top}--- {old_name}\t\n+++ {new_name}\t\n{changing_hunk}") == modified
  expect change_of("{top}--- /dev/null\n+++ {new_name}\t\n{top_hunk}") == :created(path.bytes)
  expect change_of("{top}--- {old_name}\t\n+++ /dev/null\n{removing_hunk}") == :deleted(path.bytes)
}

test "so does a plain diff's, however many slashes they have" (pieces: List<Piece>) {
  path = path_of("x", pieces)
  old_name = "a{"/".repeat(each(1..4))}{path}"
  new_name = "b{"/".repeat(each(1..4))}{path}"
  expect change_of("--- {old_name}\n+++ {new_name}\n{changing_hunk}")
    == :modified(path.bytes, path.bytes)
  expect change_of("--- /dev/null\n+++ {new_name}\n{top_hunk}") == :created(path.bytes)
  expect change_of("--- {old_name}\n+++ /dev/null\n{removing_hunk}") == :deleted(path.bytes)
}

// In a submodule, git puts its folder in the names, but not in the lines that give the paths.
test "a file that's renamed or copied loses just its prefixes" (
  submodule: List<Piece>?,
  source_pieces: List<Piece>,
  target_pieces: List<Piece>,
) {
  prefixes = each(Prefixes.all)
  folder = submodule.map(pieces => path_of("sub", pieces) + "/") else ""
  (source, target) = (path_of("x", source_pieces), path_of("y", target_pieces))
  (old_path, new_path) = (folder + source, folder + target)
  quote = each("", "\"")
  old_name = "{prefixes.before}{old_path}"
  new_name = "{quote}{prefixes.after}{new_path}{quote}"
  top = "diff --git {old_name} {new_name}\n"
  for rest in ["", "--- {old_name}\t\n+++ {new_name}\t\n{changing_hunk}"] {
    expect change_of("{top}rename from {source}\nrename to {target}\n{rest}")
      == :renamed(old_path.bytes, new_path.bytes)
    expect change_of("{top}copy from {source}\ncopy to {target}\n{rest}")
      == :copied(old_path.bytes, new_path.bytes)
  }
}

// Git drops an absolute path's first slash from its name.
test "a rename keeps its absolute paths" (pieces: List<Piece>) {
  prefixes = each(Prefixes.all)
  (source, target) = (path_of("/p/x", pieces), path_of("/q/y", pieces))
  (old_name, new_name) = ("{prefixes.before}{source[1..]}", "{prefixes.after}{target[1..]}")
  rest = each("", "--- {old_name}\t\n+++ {new_name}\t\n{changing_hunk}")
  text = "diff --git {old_name} {new_name}\nrename from {source}\nrename to {target}\n{rest}"
  expect change_of(text) == :renamed(source.bytes, target.bytes)
}

// The other file's path may be the same but for a folder, which is how a submodule's would look.
test "a header with no hunks never lends its change to another file's diff" (
  pieces: List<Piece>,
  other_pieces: List<Piece>,
) {
  prefixes = each(Prefixes.all)
  (path, target) = (path_of("x", pieces), path_of("z", pieces))
  other = each(path_of("y", other_pieces), "sub/{path}")
  (new_path, fields) = each(
    (path, "old mode 100644\nnew mode 100755"),
    (path, "new file mode 100755\nindex 0..1"),
    (path, "deleted file mode 100644\nindex 1..0"),
    (target, "rename from {path}\nrename to {target}"),
    (target, "copy from {path}\ncopy to {target}"),
  )

  header = "diff --git {prefixes.before}{path} {prefixes.after}{new_path}\n{fields}\n"
  for plain in [
    "--- a/{other}\n+++ b/{other}\n{changing_hunk}",
    "--- a/sub/{path}\n+++ b/sub/{new_path}\n{changing_hunk}",
    "--- /dev/null\n+++ b/{other}\n{top_hunk}",
    "--- a/{other}\n+++ /dev/null\n{removing_hunk}",
    "--- a/{other}\t(nonexistent)\n+++ b/{new_path}\n{top_hunk}",
  ] {
    expect error_of(header + plain) == contradiction
    expect accepted("{header}\n{plain}").files[0].path() == new_path
  }
}

// Such prefixes can't always be told from folders, so some of one may stay in the path.
test "git's own names agree under any prefixes that end in a slash" (
  old_prefix: List<Piece>?,
  new_prefix: List<Piece>?,
  pieces: List<Piece>,
) {
  before = old_prefix.map(parts => path_of("a", parts) + each("/", "//")) else ""
  after = new_prefix.map(parts => path_of("b", parts) + each("/", "//")) else ""
  (path, target) = (path_of("x", pieces), path_of("y", pieces))
  top = "diff --git {before}{path} {after}{path}\n"
  (old_label, new_label) = ("--- {before}{path}\t\n", "+++ {after}{path}\t\n")
  creation = "{top}new file mode 100644\nindex 0000000..7898192\n"
  deletion = "{top}deleted file mode 100644\nindex 7898192..0000000\n"
  rename = "diff --git {before}{path} {after}{target}\nrename from {path}\nrename to {target}\n"
  for (text, new_path) in [
    ("{top}{new_modes}{old_label}{new_label}{changing_hunk}", path),
    ("{creation}--- /dev/null\n{new_label}{top_hunk}", path),
    ("{deletion}{old_label}+++ /dev/null\n{removing_hunk}", path),
    (rename, target),
    ("{rename}{old_label}+++ {after}{target}\t\n{changing_hunk}", target),
  ] {
    expect accepted(text).files[0].path().ends_with(new_path)
  }
}

// These can make a name's end look like a note.
table Ending | text: Str {
  letter     | "x"
  space      | " "
  tab        | "\t"
  folder     | " b/x"
  time       | " 2026-05-01 10:00:00 +0200"
  tab_time   | "\t1970-01-01 00:00:00 +0000"
  missing    | "\t(nonexistent)"
}

// `git log -L` writes nothing after a name, and doesn't quote it.
test "a name is all that the first line has of it, whatever follows it below" (
  endings: List<Ending>,
  other_endings: List<Ending>,
) {
  path = "x" + endings.map(ending => ending.text).join("")
  other = "y" + other_endings.map(ending => ending.text).join("")
  for note in ["", "\t", "\t(revision 5)", "\t2027-01-07 09:30:00 +0100"] {
    (old_label, new_label) = ("--- a/{path}{note}\n", "+++ b/{path}{note}\n")
    for mode in ["", "old mode 100644\n"] {
      top = "diff --git a/{path} b/{path}\n{mode}"
      expect change_of("{top}{old_label}{new_label}{changing_hunk}")
        == :modified(path.bytes, path.bytes)
      expect change_of("{top}--- /dev/null\n{new_label}{top_hunk}") == :created(path.bytes)
      expect change_of("{top}{old_label}+++ /dev/null\n{removing_hunk}") == :deleted(path.bytes)
    }

    // That's how it writes a rename.
    expect change_of(
      "diff --git a/{path} b/{other}\n{old_label}+++ b/{other}{note}\n{changing_hunk}"
    ) == :modified(path.bytes, other.bytes)
    expect change_of(
      "diff --git a/{path} b/{path}\n--- {path}{note}\n+++ {path}{note}\n{changing_hunk}"
    ) == :modified(path.bytes, path.bytes)
  }
}
