// The paths that a file's lines are followed under, which may have lost some leading folders.

import ../reader/files { File }
import ./numbering { Direction }

// How many leading folders to drop from a path.
pub type FolderCount = Int where it >= 0

// A file's two paths, shortened once so that no question has to. One that's created or deleted has
// its only path as both.
pub data FilePaths {
  old_path: [u8],
  new_path: [u8],
  // No line follows a file from a side that it lacks, and none follows a copy forward.
  leads_forward: Bool,
  leads_back: Bool,
}

// This is inline so that whole_paths does no shortening.
pub inline fn FilePaths.new(file: File, folders: FolderCount) -> FilePaths {
  claim if file.old_path() is some(path) {
    short = without_folders(path, folders)
    result.exit(:back) == short
      and result.entry(:forward) == if file.change is :copied(_, _) { none } else { some(short) }
  } else {
    result.entry(:forward) is none
  }

  claim if file.new_path() is some(path) {
    short = without_folders(path, folders)
    result.exit(:forward) == short and result.entry(:back) == short
  } else {
    result.entry(:back) is none
  }

  FilePaths {
    old_path: without_folders(file.old_path() else file.path(), folders),
    new_path: without_folders(file.path(), folders),
    leads_forward: file.change is not (:created(_) | :copied(_, _)),
    leads_back: file.change is not :deleted(_),
  }
}

pub fn whole_paths(file: File) -> FilePaths { FilePaths(file, folders: 0) }

// The path of the lines that follow the file, or none if no line does.
pub fn FilePaths.entry(self, direction: Direction) -> [u8]? {
  match direction {
    :forward => if @leads_forward { @old_path } else { none }
    :back => if @leads_back { @new_path } else { none }
  }
}

// The path that the file gives to the lines that it keeps.
pub fn FilePaths.exit(self, direction: Direction) -> [u8] {
  if direction == :forward { @new_path } else { @old_path }
}

// A folder ends with a run of slashes. A path that has too few loses all that it has.
pub fn without_folders(path: [u8], count: FolderCount) -> [u8] {
  claim if count == 0 { result == path }
  claim result.size <= path.size and result == path[path.size - result.size..]
  claim is_cut(path, path.size - result.size, count)

  var rest = path
  for dropped in 0..count {
    invariant count_folders_before(path, path.size - rest.size) == dropped

    slash = rest.find('/') else break
    spec start = path.size - rest.size
    proof one_folder(path, start, start + slash, start + rest.skip(slash, "/"))
    rest = rest[rest.skip(slash, "/")..]
  }

  rest
}

// The claims above are written in terms of these definitions.

// Whether this position is at the path's start or a folder's end, and has that many folders before
// it, or fewer and none after it.
spec fn is_cut(path: [u8], at: Int, count: Int) -> Bool {
  require 0 <= at <= path.size

  (at == 0 or ends_folder(path, at))
    and count_folders_before(path, at) <= count
    and (count_folders_before(path, at) == count or not path[at..].has('/'))
}

// Whether a run of slashes ends just before this position.
spec fn ends_folder(path: [u8], at: Int) -> Bool {
  0 < at <= path.size and path[at - 1] == '/' and (at == path.size or path[at] != '/')
}

spec fn count_folders_before(path: [u8], at: Int) -> Int {
  decreases at

  if at <= 0 {
    0
  } else {
    count_folders_before(path, at - 1) + Int(ends_folder(path, at))
  }
}

// A name and the slashes after it are one folder, which ends with the last of them.
proof fn one_folder(path: [u8], start: Int, slash: Int, end: Int) {
  require 0 <= start <= end <= path.size
  require every at in start..end { (path[at] == '/') == (at >= slash) }

  claim count_folders_before(path, end)
    == count_folders_before(path, start) + Int(start < end and ends_folder(path, end))

  decreases end - start

  if start < end { one_folder(path, start, slash, end - 1) }
}
