// The pieces that tests build patches from, and the checks that they share.

import unidiff { Error, File, FileChange, LineMap, Patch }

// Hunks at a file's first line.
pub const changing_hunk = "@@ -1 +1 @@\n-a\n+b\n"
pub const removing_hunk = "@@ -1 +0,0 @@\n-a\n"
pub const top_hunk = "@@ -0,0 +1 @@\n+top\n"

pub const no_newline = "\\ No newline at end of file\n"
pub const new_modes = "old mode 100644\nnew mode 100755\n"

// A plain diff that adds a line at the top of a file.
pub fn adding_top(old_name: Str, new_name: Str) -> Text {
  "--- {old_name}\n+++ {new_name}\n{top_hunk}"
}

// Git's whole headers for a rename and a copy.
pub fn renaming(source: Str, target: Str) -> Text {
  "diff --git a/{source} b/{target}\n{rename_fields(source, target)}"
}

pub fn copying(source: Str, target: Str) -> Text {
  "diff --git a/{source} b/{target}\nsimilarity index 100%\ncopy from {source}\ncopy to {target}\n"
}

// What a rename has below its "diff --git" line.
pub fn rename_fields(source: Str, target: Str) -> Text {
  "similarity index 100%\nrename from {source}\nrename to {target}\n"
}

// The error for a header on the first line that contradicts itself.
pub const contradiction = Error { line_number: 1, problem: :conflicting_header }

// Parses a patch, and checks that it prints as it was written.
pub fn accepted(text: Str) -> Patch {
  patch = unidiff.parse(text)
  expect patch.print() == text.bytes
  patch
}

// Reads a patch that has one file and no commentary.
pub fn file_of(text: Str) -> File {
  patch = accepted(text)
  expect patch.files.size == 1 and patch.files[0].commentary.is_empty() and patch.trailer.is_empty()
  patch.files[0]
}

pub fn change_of(text: Str) -> FileChange { file_of(text).change }

pub fn error_of(text: Str) -> Error? {
  _ = unidiff.parse(text) catch e { return e }
  none
}

// What a user is told of the text.
pub fn verdict(text: [u8]) -> Text {
  patch = unidiff.parse(text) catch e { return "{e}" }
  "{patch.files.size} files"
}

pub fn expect_both_ways(lines: LineMap, before: (Str, Int), after: (Str, Int)) {
  expect lines.forward(before.0, before.1) == :place(after.0, after.1)
  expect lines.back(after.0, after.1) == :place(before.0, before.1)
}

pub fn expect_unknown(lines: LineMap, path: Str, number: Int) {
  expect lines.forward(path, number) == :unknown
  expect lines.back(path, number) == :unknown
}
