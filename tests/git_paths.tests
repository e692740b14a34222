// Writes git's headers for generated paths. Whatever happens to a file, it's given its true path.

import unidiff { FileChange }
import ./helpers { accepted }

// These can make a path look like two, or like one with a prefix.
table Piece | text: Str {
  letter    | "x"
  space     | " x"
  folder    | "/x"
  old_start | " a/x"
  new_start | " b/x"
}

fn path_of(first: Str, pieces: [Piece]) -> Text { first + pieces.map(piece => piece.text).join("") }

table Prefixes | before: Str | after: Str {
  usual        | "a/"        | "b/"
  swapped      | "b/"        | "a/"
  omitted      | ""          | ""
  mnemonic     | "i/"        | "w/"
  shrinking    | "original/" | "new/"
  growing      | "old/"      | "proposed/"
}

const changing = "@@ -1 +1 @@\n-a\n+b\n"

fn change_of(text: Str) -> FileChange { accepted(text).files[0].change }

test "a file that stays in its place loses just its prefixes" (pieces: List<Piece>) {
  prefixes = each(Prefixes.all)
  path = path_of("x", pieces)
  (old_name, new_name) = ("{prefixes.before}{path}", "{prefixes.after}{path}")
  top = "diff --git {old_name} {new_name}\n"
  modified: FileChange = :modified(path.bytes, path.bytes)
  expect change_of("{top}old mode 100644\nnew mode 100755\n") == modified
  expect change_of("{top}--- {old_name}\t\n+++ {new_name}\t\n{changing}") == modified
  expect change_of("{top}--- /dev/null\n+++ {new_name}\t\n@@ -0,0 +1 @@\n+a\n")
    == :created(path.bytes)
  expect change_of("{top}--- {old_name}\t\n+++ /dev/null\n@@ -1 +0,0 @@\n-a\n")
    == :deleted(path.bytes)
}

// In a submodule, git puts its folder in the names, but not in the lines that give the paths.
test "a file that's renamed or copied loses just its prefixes" (
  submodule: List<Piece>?,
  source_pieces: List<Piece>,
  target_pieces: List<Piece>,
) {
  prefixes = each(Prefixes.all)
  folder = submodule.map(pieces => path_of("sub", pieces) + "/") else ""
  (source, target) = (path_of("x", source_pieces), path_of("y", target_pieces))
  (old_path, new_path) = (folder + source, folder + target)
  quote = each("", "\"")
  old_name = "{prefixes.before}{old_path}"
  new_name = "{quote}{prefixes.after}{new_path}{quote}"
  top = "diff --git {old_name} {new_name}\n"
  for rest in ["", "--- {old_name}\t\n+++ {new_name}\t\n{changing}"] {
    expect change_of("{top}rename from {source}\nrename to {target}\n{rest}")
      == :renamed(old_path.bytes, new_path.bytes)
    expect change_of("{top}copy from {source}\ncopy to {target}\n{rest}")
      == :copied(old_path.bytes, new_path.bytes)
  }
}

// Git drops an absolute path's first slash from its name.
test "a rename keeps its absolute paths" (pieces: List<Piece>) {
  prefixes = each(Prefixes.all)
  (source, target) = (path_of("/p/x", pieces), path_of("/q/y", pieces))
  (old_name, new_name) = ("{prefixes.before}{source[1..]}", "{prefixes.after}{target[1..]}")
  rest = each("", "--- {old_name}\t\n+++ {new_name}\t\n{changing}")
  text = "diff --git {old_name} {new_name}\nrename from {source}\nrename to {target}\n{rest}"
  expect change_of(text) == :renamed(source.bytes, target.bytes)
}
