// Splits a "diff --git" line into its two names. Git doesn't quote a name for having spaces, so any
// of them could be the one between the names. Trying each would take quadratic time, so a split is
// only tried where a clue points.

import ./prefixes { after_prefix, shared_path }
import ./quoting { cut_quoted, parse_name }

// What the line begins with. The functions here take the rest of it.
pub const git_mark = "diff --git "

// The names are unquoted, and still have their prefixes.
pub data Split { old_name: List<u8>, new_name: List<u8> }

// Something that the line may look like, and that shows which space divides it. In the pictures,
// OLD and NEW are any names.
type Clue =
  // a/PATH b/PATH, for any path and any two first folders, or PATH PATH
  | twins
  // "OLD" NEW
  | quoted_old
  // OLD "NEW", at the first space that has a quote after it, or at the last
  | first_quote
  | last_quote
  // OLD NEW, if the line has just one of this text, which begins with the space
  | only(text: [u8])
  // a/FOLDER/SOURCE b/FOLDER/TARGET, which would be twins but for the rename
  | renamed(source: [u8], target: [u8])
  // PATH NEW
  | bare_old(path: [u8])
  // OLD PATH
  | bare_new(path: [u8])
  // OLD b/PATH, for any prefix of one letter and its slashes
  | lettered_new(path: [u8])
  // PREFIX/PATH NEW, at the first such path, or at the last one before the new path
  | first_old(path: [u8])
  | last_old(path: [u8], new_path: [u8])

// The split to take when there's only the line to go by, or none if there could be several.
pub fn likeliest_split(line: [u8]) -> Split? {
  if line.starts_with("\"") { return split(line, :quoted_old) }

  // There's seldom a quote, and looking for one byte is quicker than looking for two.
  if line.has('"') and line.contains(" \"") { return split(line, :first_quote) }
  new_prefix = if line.starts_with("b/") { " a/" } else { " b/" }
  split(line, :twins) else split(line, :only(new_prefix)) else split(line, :only(" "))
}

// The same for a rename or a copy, whose paths show where the names end.
pub fn likeliest_rename_split(line: [u8], source: [u8], target: [u8]) -> Split? {
  if line.has('"') { likeliest_split(line) } else { split(line, :renamed(source, target)) }
}

// Each split that gives one path twice.
pub fn twin_splits(line: [u8]) -> List<Split> {
  clues: [Clue; 3] = [:twins, :quoted_old, :last_quote]
  clues.filter_map(clue => {
    names = try split(line, clue)
    if shared_path(names.old_name, names.new_name) is none { none } else { some(names) }
  })
}

// Whether the line has a split that fits. The names of one that does have to end in these paths, so
// there's a clue for each way that they can.
pub fn any_split(line: [u8], old_path: [u8], new_path: [u8], fits: fn(Split) -> Bool) -> Bool {
  clues: [Clue; 8] = [
    :twins,
    :quoted_old,
    :last_quote,
    :bare_old(old_path),
    :bare_new(new_path),
    :lettered_new(new_path),
    // At most one split shows a submodule, so two are enough to try.
    :first_old(old_path),
    :last_old(old_path, new_path),
  ]

  clues.any(clue => split(line, clue) is some(names) and fits(names))
}

// Returns none unless the clue points at a space that has a well-formed name on each side. It's
// inline so that a clue which is written out costs nothing to look up.
inline fn split(line: [u8], clue: Clue) -> Split? {
  space: Int = match clue {
    :twins => try space_between_twins(line)
    :quoted_old => return split_after_quoted(line)
    :first_quote => try line.find_bytes(" \"")
    :last_quote => try line.strip_suffix("\"")?.find_last_bytes(" \"")
    :only(text) => try find_only(line, text)
    :renamed(source, target) => try space_in_rename(line, source, target)
    :bare_old(path) => path.size
    :bare_new(path) => line.size - path.size - " ".size
    :lettered_new(path) => (try line.strip_suffix(path)).trim_end_chars("/").size - " b".size
    :first_old(path) => try first_space_after(line, path)
    :last_old(path, new_path) => try last_space_after(try line.strip_suffix(new_path), path)
  }

  if line.get(space) != ' ' { return none }
  Split { old_name: try parse_name(line[..space]), new_name: try parse_name(line[space + 1..]) }
}

// Finding a quoted name's end decodes it, so it needn't be parsed again.
fn split_after_quoted(line: [u8]) -> Split? {
  (old_name, rest) = try cut_quoted(line)
  Split { old_name, new_name: try parse_name(try rest.strip_prefix(" ")) }
}

fn space_between_twins(line: [u8]) -> Int? {
  if separates_twins(line, line.size / 2) { return line.size / 2 }

  // What follows the first prefix is "PATH PREFIX/PATH", whose middle lies between the two paths.
  rest = try after_prefix(line)
  path = try after_prefix(rest[rest.size / 2..])
  space = line.size - rest.size + path.size
  if separates_twins(line, space) { space } else { none }
}

fn separates_twins(line: [u8], at: Size) -> Bool {
  line.get(at) == ' ' and shared_path(line[..at], line[at + 1..]) is not none
}

// With the source in place of the target, the names are twins, unless just one is absolute.
fn space_in_rename(line: [u8], source: [u8], target: [u8]) -> Int? {
  if source.starts_with("/") != target.starts_with("/") { return none }
  before_target = try line.strip_suffix(target)
  space = try space_between_twins(concat([before_target, source]))
  if space < before_target.size { space } else { none }
}

fn first_space_after(line: [u8], path: [u8]) -> Int? {
  line.find_bytes(concat(["/", path, " "])).map(slash => slash + "/".size + path.size)
}

fn last_space_after(line: [u8], path: [u8]) -> Int? {
  line.find_last_bytes(concat(["/", path, " "])).map(slash => slash + "/".size + path.size)
}

fn find_only(line: [u8], text: [u8]) -> Int? {
  at = try line.find_bytes(text)
  if line.find_last_bytes(text) == at { at } else { none }
}
