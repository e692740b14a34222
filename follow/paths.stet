// Shortens a patch's paths to those that lines are followed under.

// How many leading folders to drop from a path.
pub type FolderCount = Int where it >= 0

// A folder ends with a run of slashes. A path that has too few loses all that it has.
pub fn without_folders(path: [u8], count: FolderCount) -> [u8] {
  var rest = path
  for _ in 0..count {
    slash = rest.find('/') else break
    rest = rest[rest.skip(slash, "/")..]
  }

  rest
}
