// Decides a git header's paths. It can name its file on the "diff --git" line, in a rename's or a
// copy's fields, and on its labels. They're weighed in this order:
//
// 1. with_whole_names settles where the labels' names end.
// 2. A rename or a copy takes its paths from its fields, and its other names have to agree.
// 3. Any other header with no labels takes the names on its line.
// 4. If it has labels and a mode of its own, its line has to agree with them.
// 5. The labels give the names.
//
// A name becomes a path when it loses its prefix.

import ./errors { Problem }
import ./git { GitHeader }
import ./git_line { Split, any_split, likeliest_split, twin_splits }
import ./labels { Labels }
import ./prefixes { Paths, without_git_prefixes }
import ./renames { Rename }

// `git log -L` doesn't mark where a name ends, so what looks like a note may be part of it. The
// "diff --git" line decides.
pub fn with_whole_names(take labels: Labels, line: [u8]) -> Labels {
  if not labels.old_label.may_go_on(line) and not labels.new_label.may_go_on(line) { return labels }
  new_readings = labels.new_label.readings()
  for old_label in labels.old_label.readings() {
    for new_label in new_readings {
      reading = Labels { old_label, new_label }
      if line_agrees(line, reading) { return reading }
    }
  }

  labels
}

// The labels are those that with_whole_names returned.
pub fn git_paths(git: GitHeader, labels: Labels?) -> Paths fails Problem {
  if git.is_renamed or git.is_copied {
    return paths_from_fields(git, labels) else fail Problem.conflicting_header
  }

  both = labels else return paths_from_line(git.line) else fail Problem.bad_file_name

  // The labels may be another file's, if its diff comes straight after a header that has no hunks.
  // But git writes labels of its own for a file that isn't empty, and those mustn't be refused.
  if git.has_own_mode() and not line_agrees(git.line, both) and not git_could_write(git, both) {
    fail Problem.conflicting_header
  }

  paths_from_labels(git.line, both)
}

fn paths_from_fields(git: GitHeader, labels: Labels?) -> Paths? {
  source = try git.source
  target = try git.target
  Rename { source, target }.paths(git.line, labels)
}

fn paths_from_line(line: [u8]) -> Paths? { split_paths(try likeliest_split(line)) }

// The labels decide, as they do when a patch is applied. But if one version is missing, only the
// line has the two names that show what the prefixes are.
fn paths_from_labels(line: [u8], labels: Labels) -> Paths {
  Labels { old_label, new_label } = labels
  if (old_label.is_missing() or new_label.is_missing())
      and likeliest_split(line) is some(split)
      and (old_label.is_missing() or old_label.name == split.old_name)
      and (new_label.is_missing() or new_label.name == split.new_name) {
    return split_paths(split)
  }

  label_paths(labels)
}

// Whether the line can be split into the labels' names, or their paths under other prefixes.
fn line_agrees(line: [u8], labels: Labels) -> Bool {
  paths = label_paths(labels)

  // With only one label to match, a piece of a path that has a space could fit. So if the line
  // gives one path twice, no other split counts.
  has_null = labels.old_label.is_null() or labels.new_label.is_null()
  twins = if has_null { twin_splits(line) } else { [] }
  if not twins.is_empty() {
    return twins.any(split => has_same_names(split, labels) or has_same_paths(split, labels, paths))
  }

  any_split(line, paths.old_path, paths.new_path, split => {
    has_same_names(split, labels) or has_same_paths(split, labels, paths)
  })
}

// Whether this is how git writes a file that isn't empty, under two prefixes that end in a slash. A
// prefix such as "b/x x/" can give another split one path twice, and then line_agrees says no.
fn git_could_write(git: GitHeader, labels: Labels) -> Bool {
  if not git.has_contents() { return false }
  paths = label_paths(labels)
  any_split(git.line, paths.old_path, paths.new_path, split => {
    has_same_names(split, labels) and base_name(split.old_name) == base_name(split.new_name)
  })
}

// /dev/null matches any name, but a label that's only marked as missing doesn't.
fn has_same_names(split: Split, labels: Labels) -> Bool {
  (labels.old_label.is_null() or labels.old_label.name == split.old_name)
    and (labels.new_label.is_null() or labels.new_label.name == split.new_name)
}

// The same without prefixes. The caller gives the labels' paths, as it tries several splits.
fn has_same_paths(split: Split, labels: Labels, paths: Paths) -> Bool {
  Paths { old_path, new_path } = split_paths(split)
  (labels.old_label.is_null() or paths.old_path == old_path)
    and (labels.new_label.is_null() or paths.new_path == new_path)
}

fn split_paths(split: Split) -> Paths { without_git_prefixes(split.old_name, split.new_name) }

fn label_paths(labels: Labels) -> Paths {
  without_git_prefixes(labels.old_label.name, labels.new_label.name)
}

fn base_name(name: [u8]) -> [u8] { name.cut_last('/').1 else name }
