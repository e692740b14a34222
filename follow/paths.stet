// Shortens a patch's paths to those that lines are followed under.

import ../reader/files { File }
import ./numbering { Direction }
import ./steps { entry_path }

// How many leading folders to drop from a path.
pub type FolderCount = Int where it >= 0

// A file's entry and exit paths, shortened once so that no question has to.
pub data ShortPaths { forward_entry: [u8]?, back_entry: [u8]?, forward_exit: [u8], back_exit: [u8] }

pub fn ShortPaths.new(file: File, folders: FolderCount) -> ShortPaths {
  claim if file.old_path() is some(path) {
    short = without_folders(path, folders)
    result.back_exit == short
      and result.forward_entry == if file.change is :copied(_, _) { none } else { some(short) }
  } else {
    result.forward_entry is none
  }

  claim if file.new_path() is some(path) {
    short = without_folders(path, folders)
    result.forward_exit == short and result.back_entry == short
  } else {
    result.back_entry is none
  }

  ShortPaths {
    forward_entry: entry_path(file, :forward).map(path => without_folders(path, folders)),
    back_entry: entry_path(file, :back).map(path => without_folders(path, folders)),
    forward_exit: without_folders(exit_path(file, :forward), folders),
    back_exit: without_folders(exit_path(file, :back), folders),
  }
}

pub fn ShortPaths.entry(self, direction: Direction) -> [u8]? {
  if direction == :forward { @forward_entry } else { @back_entry }
}

pub fn ShortPaths.exit(self, direction: Direction) -> [u8] {
  if direction == :forward { @forward_exit } else { @back_exit }
}

// The path that a file gives to the lines that it keeps. One that's only on the near side keeps
// none.
fn exit_path(file: File, direction: Direction) -> [u8] {
  claim if direction == :forward and file.new_path() is some(path) { result == path }
  claim if direction == :back and file.old_path() is some(path) { result == path }

  if direction == :back and file.old_path() is some(path) { path } else { file.path() }
}

// A folder ends with a run of slashes. A path that has too few loses all that it has.
pub fn without_folders(path: [u8], count: FolderCount) -> [u8] {
  claim if count == 0 { result == path }
  claim result.size <= path.size and result == path[path.size - result.size..]
  claim is_cut(path, path.size - result.size, count)

  var rest = path
  for dropped in 0..count {
    invariant folders_before(path, path.size - rest.size) == dropped

    slash = rest.find('/') else break
    spec start = path.size - rest.size
    proof one_folder(path, start, start + slash, start + rest.skip(slash, "/"))
    rest = rest[rest.skip(slash, "/")..]
  }

  rest
}

// The claims above are written in terms of these definitions.

// Whether this position is at the path's start or a folder's end, and has that many folders before
// it, or fewer and none after it.
spec fn is_cut(path: [u8], at: Int, count: Int) -> Bool {
  require 0 <= at <= path.size

  (at == 0 or ends_folder(path, at))
    and folders_before(path, at) <= count
    and (folders_before(path, at) == count or not path[at..].has('/'))
}

// Whether a run of slashes ends just before this position.
spec fn ends_folder(path: [u8], at: Int) -> Bool {
  0 < at <= path.size and path[at - 1] == '/' and (at == path.size or path[at] != '/')
}

spec fn folders_before(path: [u8], at: Int) -> Int {
  decreases at

  if at <= 0 { 0 } else { folders_before(path, at - 1) + Int(ends_folder(path, at)) }
}

// A name and the slashes after it are one folder, which ends with the last of them.
proof fn one_folder(path: [u8], start: Int, slash: Int, end: Int) {
  require 0 <= start <= end <= path.size
  require every at in start..end { (path[at] == '/') == (at >= slash) }

  claim folders_before(path, end)
    == folders_before(path, start) + Int(start < end and ends_folder(path, end))

  decreases end - start

  if start < end { one_folder(path, start, slash, end - 1) }
}
