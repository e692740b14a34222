// Takes prefixes such as a/ and b/ off a file's two names, which leaves its paths.

import ./labels { null_device }

pub data Paths { old_path: List<u8>, new_path: List<u8> }

// Git can be set to write other prefixes than a/ and b/, or none. A reversed diff swaps them.
pub fn without_git_prefixes(old_name: [u8], new_name: [u8]) -> Paths {
  if shared_path(old_name, new_name) is some(path) {
    return Paths { old_path: path, new_path: path }
  }

  if without_prefix(old_name, "b/") is some(old_path)
      and without_prefix(new_name, "a/") is some(new_path) {
    return Paths { old_path, new_path }
  }

  without_usual_prefixes(old_name, new_name)
}

// Removes a/ and b/, unless one of the names shows that the patch doesn't use them as prefixes.
pub fn without_usual_prefixes(old_name: [u8], new_name: [u8]) -> Paths {
  old_rest = if old_name == null_device { old_name } else { without_prefix(old_name, "a/") }
  new_rest = if new_name == null_device { new_name } else { without_prefix(new_name, "b/") }
  if old_rest is some(old_path) and new_rest is some(new_path) {
    return Paths { old_path, new_path }
  }

  Paths { old_path: old_name, new_path: new_name }
}

// The path that two names have in common, if they differ in no more than their first folder.
pub fn shared_path(old_name: [u8], new_name: [u8]) -> [u8]? {
  if old_name == new_name { return old_name }
  path = try after_prefix(old_name)
  if after_prefix(new_name) == path { path } else { none }
}

// What follows a name's first folder, which takes its whole run of slashes with it.
pub fn after_prefix(name: [u8]) -> [u8]? { without_slashes(try name.cut('/').1) }

// The same, if the name begins with this prefix.
fn without_prefix(name: [u8], prefix: [u8]) -> [u8]? {
  without_slashes(try name.strip_prefix(prefix))
}

// There are seldom any, and testing for one is quicker than trimming.
fn without_slashes(rest: [u8]) -> [u8] {
  if rest.starts_with("/") { rest.trim_start_chars("/") } else { rest }
}
