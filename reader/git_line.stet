// Splits the two names on a "diff --git" line.

import ./prefixes { Paths, after_prefix, shared_path }
import ./quoting { cut_quoted, parse_name }

// Separates the two names on a "diff --git" line. Git doesn't quote a name for having spaces, so
// this returns none if they could be split in several ways.
pub fn split_git_names(text: [u8]) -> (List<u8>, List<u8>)? {
  if text.starts_with("\"") {
    (old_name, rest) = try cut_quoted(text)
    return (old_name, try parse_name(try rest.strip_prefix(" ")))
  }

  new_prefix = if text.starts_with("b/") { " a/" } else { " b/" }
  space = try (text.find_bytes(" \"")
    else space_between_twins(text)
    else find_only(text, new_prefix)
    else find_only(text, " "))
  (copy text[..space], try parse_name(text[space + 1..]))
}

// The same for a rename or a copy, whose paths show where the names end.
pub fn split_renamed_names(text: [u8], source: [u8], target: [u8]) -> (List<u8>, List<u8>)? {
  if text.has('"') { return split_git_names(text) }

  // With the source in place of the target, both names have the same path, unless just one is
  // absolute.
  if source.starts_with("/") != target.starts_with("/") { return none }
  before_target = try text.strip_suffix(target)
  space = try space_between_twins(concat([before_target, source]))
  if space >= before_target.size { return none }
  (copy text[..space], copy text[space + 1..])
}

// The names from each split of a "diff --git" line that gives one path twice.
pub fn twin_names(text: [u8]) -> List<(List<u8>, List<u8>)> {
  spaces: [Int?; 3] = [
    space_between_twins(text),
    space_after_quoted(text),
    space_before_quoted(text),
  ]
  spaces.filter_map(space => {
    names = try split_at(text, try space)
    if shared_path(names.0, names.1) is none { none } else { some(names) }
  })
}

// Whether a space divides the text into two names that fit, which have to end in these paths.
// Trying every space would take quadratic time, so this tries one for each way that names can fit.
pub fn has_split(text: [u8], paths: Paths, fits: fn([u8], [u8]) -> Bool) -> Bool {
  Paths { old_path, new_path } = paths
  spaces: [Int?; 6] = [
    space_between_twins(text),
    space_after_quoted(text),
    space_before_quoted(text),
    // The old name has no prefix, or the new one has none, or a or b and its slashes.
    old_path.size,
    text.size - new_path.size - 1,
    text.strip_suffix(new_path).map(before => before.trim_end_chars("/").size - 2),
  ]

  if any_fits(text, spaces, fits) { return true }

  // The old name has a prefix. At most one split shows a submodule, so two are enough to try.
  old_ending = concat(["/", old_path, " "])
  after_old_path: [Int?; 2] = [
    text.find_bytes(old_ending).map(at => at + old_ending.size - 1),
    text.strip_suffix(new_path)?.find_last_bytes(old_ending).map(at => at + old_ending.size - 1),
  ]

  any_fits(text, after_old_path, fits)
}

fn any_fits(text: [u8], spaces: [Int?], fits: fn([u8], [u8]) -> Bool) -> Bool {
  spaces.any(space => {
    space is some(at)
      and split_at(text, at) is some((old_name, new_name))
      and fits(old_name, new_name)
  })
}

// The names on the two sides of this position, or none if it isn't a space between two names.
fn split_at(text: [u8], at: Int) -> (List<u8>, List<u8>)? {
  if text.get(at) != ' ' { return none }
  (try parse_name(text[..at]), try parse_name(text[at + 1..]))
}

// Where the space has to be if the first name is quoted.
fn space_after_quoted(text: [u8]) -> Int? {
  cut_quoted(text).map(((_, rest)) => text.size - rest.size)
}

// Where it has to be if the second is.
fn space_before_quoted(text: [u8]) -> Int? { text.strip_suffix("\"")?.find_last_bytes(" \"") }

// The position of the space that has the same path on both sides of it, bare or after a prefix.
fn space_between_twins(text: [u8]) -> Int? {
  if separates_twins(text, text.size / 2) { return text.size / 2 }

  // What follows the first prefix is "PATH PREFIX/PATH", whose middle lies between the two paths.
  rest = try after_prefix(text)
  path = try after_prefix(rest[rest.size / 2..])
  space = text.size - rest.size + path.size
  if separates_twins(text, space) { space } else { none }
}

fn separates_twins(text: [u8], at: Size) -> Bool {
  text.get(at) == ' ' and shared_path(text[..at], text[at + 1..]) is not none
}

fn find_only(text: [u8], part: [u8]) -> Int? {
  at = try text.find_bytes(part)
  if text.find_last_bytes(part) == at { at } else { none }
}
