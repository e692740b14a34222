// What happens to a file: the kind of change that its header gives, and the one that's reported.

import ./prefixes { Paths }

// What the patch does with a file. Paths are unquoted, and have lost prefixes such as a/ and b/.
// They're whatever the patch says, so they may be absolute or contain "..".
pub type FileChange =
  | created(path: List<u8>)
  | deleted(path: List<u8>)
  // The paths differ if the patch compares two names, such as x.orig and x.
  | modified(old_path: List<u8>, new_path: List<u8>)
  // A file that's renamed or copied may have hunks too.
  | renamed(old_path: List<u8>, new_path: List<u8>)
  | copied(old_path: List<u8>, new_path: List<u8>)

// A header also says how the hunks are to be checked, so it has more cases than a FileChange.
pub type ChangeKind =
  | modified
  | renamed
  | copied
  | created
  | deleted
  // `git log -L` gives just some lines of a file that's created, and has no "new file mode" line.
  | created_in_part
  // Only a date at the epoch says that one version is missing.
  | created_by_date
  | deleted_by_date

// What the kind is once the file has this many hunks. `diff -N` writes a missing file as one hunk,
// so a second shows that the date was a real file's.
pub fn ChangeKind.with_hunks(self, count: Size) -> ChangeKind {
  if count > 1 and self is :created_by_date | :deleted_by_date { :modified } else { self }
}

pub fn file_change(kind: ChangeKind, take paths: Paths) -> FileChange {
  match kind {
    :modified => :modified(paths.old_path, paths.new_path)
    :renamed => :renamed(paths.old_path, paths.new_path)
    :copied => :copied(paths.old_path, paths.new_path)
    :created | :created_in_part | :created_by_date => :created(paths.new_path)
    :deleted | :deleted_by_date => :deleted(paths.old_path)
  }
}
