// Decides a git header's paths. It can name its file on the "diff --git" line, in a rename's or a
// copy's fields, and on its labels. They're weighed in this order:
//
// 1. with_whole_names settles where the labels' names end.
// 2. A rename or a copy takes its paths from its fields, and its other names have to agree.
// 3. Any other header with no labels takes the names on its line.
// 4. If it has labels and a mode of its own, its line has to agree with them.
// 5. The labels give the names.
//
// A name becomes a path when it loses its prefix.

import ./errors { Problem }
import ./git { GitHeader }
import ./git_line { has_split, split_git_names, twin_names }
import ./labels { Labels }
import ./prefixes { Paths, without_git_prefixes }
import ./renames { Rename }

// `git log -L` doesn't mark where a name ends, so what looks like a note may be part of it. The
// "diff --git" line decides.
pub fn with_whole_names(take labels: Labels, line: [u8]) -> Labels {
  if not labels.old_label.may_go_on(line) and not labels.new_label.may_go_on(line) { return labels }
  new_readings = labels.new_label.readings()
  for old_label in labels.old_label.readings() {
    for new_label in new_readings {
      reading = Labels { old_label, new_label }
      if line_agrees(line, reading) { return reading }
    }
  }

  labels
}

// The labels are those that with_whole_names returned.
pub fn git_paths(git: GitHeader, labels: Labels?) -> Paths fails Problem {
  if git.is_renamed or git.is_copied {
    return paths_from_fields(git, labels) else fail Problem.conflicting_header
  }

  both = labels else return paths_from_line(git.line) else fail Problem.bad_file_name

  // The labels may be another file's, if its diff comes straight after a header that has no hunks.
  // But git writes labels of its own for a file that isn't empty, and those mustn't be refused.
  if git.has_own_mode() and not line_agrees(git.line, both) and not git_could_write(git, both) {
    fail Problem.conflicting_header
  }

  paths_from_labels(git.line, both)
}

fn paths_from_fields(git: GitHeader, labels: Labels?) -> Paths? {
  Rename { source: try git.source, target: try git.target }.paths(git.line, labels)
}

fn paths_from_line(line: [u8]) -> Paths? {
  (old_name, new_name) = try split_git_names(line)
  without_git_prefixes(old_name, new_name)
}

// The labels decide, as they do when a patch is applied. But if one version is missing, only the
// line has the two names that show what the prefixes are.
fn paths_from_labels(line: [u8], labels: Labels) -> Paths {
  Labels { old_label, new_label } = labels
  if split_git_names(line) is some((old_name, new_name))
      and (old_label.is_missing() or old_label.name == old_name)
      and (new_label.is_missing() or new_label.name == new_name) {
    return without_git_prefixes(old_name, new_name)
  }

  without_prefixes(labels)
}

fn without_prefixes(labels: Labels) -> Paths {
  without_git_prefixes(labels.old_label.name, labels.new_label.name)
}

// Whether the line can be split into the labels' names, or their paths under other prefixes.
fn line_agrees(line: [u8], labels: Labels) -> Bool {
  paths = without_prefixes(labels)

  // With only one label to match, a piece of a path that has a space could fit.
  twins = if labels.old_label.is_null() or labels.new_label.is_null() {
    twin_names(line)
  } else {
    []
  }

  if twins.is_empty() {
    return has_split(line, paths, (old_name, new_name) => {
      has_same_names(old_name, new_name, labels)
        or has_same_paths(old_name, new_name, labels, paths)
    })
  }

  twins.any(((old_name, new_name)) => {
    has_same_names(old_name, new_name, labels) or has_same_paths(old_name, new_name, labels, paths)
  })
}

// Whether this is how git writes a file that isn't empty, under two prefixes that end in a slash. A
// prefix such as "b/x x/" can give another split one path twice, and then line_agrees says no.
fn git_could_write(git: GitHeader, labels: Labels) -> Bool {
  git.has_contents() and has_split(git.line, without_prefixes(labels), (old_name, new_name) => {
    has_same_names(old_name, new_name, labels) and base_name(old_name) == base_name(new_name)
  })
}

// In these two, /dev/null matches anything, but a name that's only marked as missing doesn't.

fn has_same_names(old_name: [u8], new_name: [u8], labels: Labels) -> Bool {
  (labels.old_label.is_null() or labels.old_label.name == old_name)
    and (labels.new_label.is_null() or labels.new_label.name == new_name)
}

fn has_same_paths(old_name: [u8], new_name: [u8], labels: Labels, label_paths: Paths) -> Bool {
  paths = without_git_prefixes(old_name, new_name)
  (labels.old_label.is_null() or label_paths.old_path == paths.old_path)
    and (labels.new_label.is_null() or label_paths.new_path == paths.new_path)
}

fn base_name(name: [u8]) -> [u8] { name.cut_last('/').1 else name }
