// Reads unified diffs into files, hunks and numbered lines, and follows a line through one.
//
//     patch = unidiff.parse(text)
//     for file in patch.files { … }
//
// Text is taken as bytes, since one patch can mix files in several encodings. A Patch borrows the
// text that it was read from.

pub module

// Patches come from strangers.
must not panic

import ./follow/line_map { dropped_folders, map_lines, patch_files }
import ./follow/paths
import ./reader/changes
import ./reader/commentary { read_commentary }
import ./reader/cursor { Cursor }
import ./reader/errors
import ./reader/files {
  commentaries_hide_nothing, file_bytes, is_git_in_first_column, read_file, write_file,
}
import ./reader/hidden { hides_nothing }
import ./reader/hunks
import ./reader/landmarks { count_before, is_between_lines }
import ./reader/ranges

pub type File = files.File
pub type FileChange = changes.FileChange
pub type Hunk = hunks.Hunk
pub type Range = ranges.Range
pub type Line = hunks.Line
pub type LineChange = hunks.LineChange
pub type Error = errors.Error
pub type Problem = errors.Problem
pub type FolderCount = paths.FolderCount
pub type LineMap = line_map.LineMap
pub type Destination = line_map.Destination

pub type Patch {
  pub readonly files: List<File>,
  // The commentary after the last file, or the whole text if it has no files.
  pub readonly trailer: [u8],
}

// Reads every file in the text, and keeps whatever surrounds them as commentary. Fails at the first
// thing that's wrong.
pub fn parse(text: [u8]) -> Patch fails Error {
  claim if succeeds { result.print() == text }

  // No hunk is passed off as commentary, or as part of a header or another hunk.
  claim if succeeds {
    result.files.sum(file => file.hunks.size) == count_before(text, :hunk, text.size)
  }

  // Nor is a file that has no hunks, such as one that git renames.
  claim if succeeds {
    result.files.count(is_git_in_first_column) == count_before(text, :git_file, text.size)
  }

  // Nor is one that follows a NUL, or is colored, or is in a text that's marked as UTF-16.
  claim if succeeds {
    commentaries_hide_nothing(text, result.files)
      and hides_nothing(text, text.size - result.trailer.size, text.size)
  }

  claim if succeeds { text.be16(0) is not some(0xfffe | 0xfeff) }
  claim never panics
  claim terminates

  if text.starts_with([0xff, 0xfe]) or text.starts_with([0xfe, 0xff]) {
    fail Error { line_number: 1, problem: :utf16_text }
  }

  var input = Cursor.new(text), found = List<File>()
  loop {
    invariant input.text == text and found.flat_map(file_bytes) == text[..input.at]
    invariant found.sum(file => file.hunks.size) == count_before(text, :hunk, input.at)
    invariant found.count(is_git_in_first_column) == count_before(text, :git_file, input.at)
    decreases text.size - input.at

    commentary = read_commentary(edit input)
    if input.is_done() { return Patch { files: found, trailer: commentary } }
    found.push(read_file(edit input, commentary))
  }
}

// Returns exactly the text that the patch was read from.
pub fn Patch.print(self) -> List<u8> {
  claim result == @files.flat_map(file_bytes) + @trailer

  var out = List<u8>()
  for file in @files { write_file(edit out, file) }

  out.extend(@trailer)
  out
}

// Prepares to follow lines through the patch. That takes time in proportion to its size, so keep
// the result for all your questions.
//
// Lines are followed under the files' paths without their first drop_folders folders, so 1 makes
// both old/src/f and new/src/f into src/f. Prefixes such as a/ and b/ are already gone, and don't
// count. The path in a question is never shortened.
pub fn Patch.line_map(self, drop_folders: FolderCount = 0) -> LineMap {
  claim identical(patch_files(result), @files) and dropped_folders(result) == drop_folders
  claim never panics
  claim terminates

  map_lines(@files, drop_folders)
}
