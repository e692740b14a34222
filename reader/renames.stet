// The paths of a rename or a copy. Its fields give them without prefixes, but in a submodule they
// lack the submodule's folder, which only the header's names have.

import ./git_line { any_split, likeliest_rename_split }
import ./labels { Labels }
import ./prefixes { Paths, shared_path }

// What the "from" and "to" fields say.
pub data Rename { source: [u8], target: [u8] }

// Returns none if the "diff --git" line or the labels name other files. A reviewer could otherwise
// be shown one file while another is changed.
pub fn Rename.paths(self, line: [u8], labels: Labels?) -> Paths? {
  folder = if labels is some(both) {
    try @folder_by_labels(line, both)
  } else {
    try @folder_by_line(line)
  }

  Paths { old_path: concat([folder, @source]), new_path: concat([folder, @target]) }
}

// The labels give the folder, and some split of the line has to give the same one.
fn Rename.folder_by_labels(self, line: [u8], labels: Labels) -> List<u8>? {
  folder = try @folder_in(labels.old_label.name, labels.new_label.name)
  old_path = concat([folder, as_named(@source)])
  new_path = concat([folder, as_named(@target)])
  agrees = any_split(line, old_path, new_path, split => {
    @folder_in(split.old_name, split.new_name) == folder
  })

  if agrees { folder } else { none }
}

// Any split of the line can show that it names these files, but only the likeliest gives a folder.
fn Rename.folder_by_line(self, line: [u8]) -> List<u8>? {
  agrees = any_split(line, as_named(@source), as_named(@target), split => {
    @folder_in(split.old_name, split.new_name) is not none
  })

  if not agrees { return none }
  split = likeliest_rename_split(line, @source, @target) else return []
  @folder_in(split.old_name, split.new_name) else []
}

// The folder that these names put the files in, which is empty unless it's a submodule's. Returns
// none if the names are of other files.
fn Rename.folder_in(self, old_name: [u8], new_name: [u8]) -> List<u8>? {
  old_start = try text_before_path(old_name, @source)
  new_start = try text_before_path(new_name, @target)
  folder = shared_path(old_start, new_start) else return []

  // A submodule's folder is never absolute, so that's a prefix which both names have.
  if folder.starts_with("/") { [] } else { copy folder }
}

// Returns none unless the name ends with the path, and has only whole folders in front of it.
fn text_before_path(name: [u8], path: [u8]) -> [u8]? {
  start = try name.strip_suffix(as_named(path))
  if start.is_empty() or start.ends_with("/") { start } else { none }
}

// Git drops an absolute path's first slash from its name.
fn as_named(path: [u8]) -> [u8] { path.strip_prefix("/") else path }
