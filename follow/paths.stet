// Shortens a patch's paths to those that lines are followed under.

import ../reader/files { File }
import ./numbering { Direction }
import ./steps { entry_path }

// How many leading folders to drop from a path.
pub type FolderCount = Int where it >= 0

// A file's entry and exit paths, shortened once so that no question has to.
pub data ShortPaths { forward_entry: [u8]?, back_entry: [u8]?, forward_exit: [u8], back_exit: [u8] }

pub fn ShortPaths.new(file: File, folders: FolderCount) -> ShortPaths {
  ShortPaths {
    forward_entry: entry_path(file, :forward).map(path => without_folders(path, folders)),
    back_entry: entry_path(file, :back).map(path => without_folders(path, folders)),
    forward_exit: without_folders(exit_path(file, :forward), folders),
    back_exit: without_folders(exit_path(file, :back), folders),
  }
}

pub fn ShortPaths.entry(self, direction: Direction) -> [u8]? {
  if direction == :forward { @forward_entry } else { @back_entry }
}

pub fn ShortPaths.exit(self, direction: Direction) -> [u8] {
  if direction == :forward { @forward_exit } else { @back_exit }
}

// The path that a file gives to the lines that it keeps. One that's only on the near side keeps
// none.
fn exit_path(file: File, direction: Direction) -> [u8] {
  claim if direction == :forward and file.new_path() is some(path) { result == path }
  claim if direction == :back and file.old_path() is some(path) { result == path }

  if direction == :back and file.old_path() is some(path) { path } else { file.path() }
}

// A folder ends with a run of slashes. A path that has too few loses all that it has.
pub fn without_folders(path: [u8], count: FolderCount) -> [u8] {
  var rest = path
  for _ in 0..count {
    slash = rest.find('/') else break
    rest = rest[rest.skip(slash, "/")..]
  }

  rest
}
