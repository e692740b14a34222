// File names, as diff and git write them.

import time

// Reads a name that takes up the whole text, and may be quoted.
pub fn parse_name(text: [u8]) -> List<u8>? {
  if not text.starts_with("\"") { return copy text }
  (name, rest) = try cut_quoted(text)
  if rest.is_empty() { name } else { none }
}

// Returns the name at the start of the text, and what follows it. The name has to begin with a
// double quote, and has C's escapes. Returns none if it's malformed.
fn cut_quoted(text: [u8]) -> (List<u8>, [u8])? {
  var rest = try text.strip_prefix("\""), name = List<u8>()
  loop {
    match try rest.first() {
      '"' => return (name, rest[1..])
      '\\' => {
        (byte, after) = try cut_escape(rest[1..])
        name.push(byte)
        rest = after
      }
      else => {
        name.push(rest[0])
        rest = rest[1..]
      }
    }
  }
}

// Takes the text after a backslash. Returns the byte that the escape stands for, and what's left.
fn cut_escape(text: [u8]) -> (u8, [u8])? {
  if escaped_byte(try text.first()) is some(byte) { return (byte, text[1..]) }
  code = try (try text.slice(0, 3)).parse_digits(8)
  (try u8.of(code), text[3..])
}

table escaped_byte(letter: u8) -> u8? {
  'a'  => 7
  'b'  => 8
  't'  => 9
  'n'  => 10
  'v'  => 11
  'f'  => 12
  'r'  => 13
  '"'  => '"'
  '\\' => '\\'
  else => none
}

// What a "--- " or "+++ " line says. The note is usually a time or a revision, and the text is the
// name and the note as they were written.
pub data Label { name: List<u8>, note: [u8], text: [u8] }

const null_device = "/dev/null"

// Subversion keeps the name of a missing file, and says so in the note.
pub fn Label.names_no_file(self) -> Bool { @name == null_device or @note == "(nonexistent)" }

// Whether the label is consistent with the file's having this name.
pub fn Label.fits(self, name: [u8]) -> Bool { @names_no_file() or @name == name }

pub fn Label.is_at_epoch(self) -> Bool { parse_time(@note) == Moment.epoch() }

// Takes what follows the "--- " or "+++ ". Returns none if its quoting is malformed.
pub fn parse_label(text: [u8]) -> Label? {
  if text.starts_with("\"") {
    (name, rest) = try cut_quoted(text)
    if rest.first() is some(next) and not next.is_space() { return none }
    return Label { name, note: rest.trim(), text }
  }

  cut_label(text, text.find('\t') else time_start(text) else text.size)
}

fn cut_label(text: [u8], end: Size) -> Label {
  require end <= text.size

  Label { name: copy text[..end], note: text[end..].trim(), text }
}

// Whether the name was cut at a tab or a time that this "diff --git" line has too.
pub fn Label.may_go_on(self, names: [u8]) -> Bool {
  if @text.starts_with("\"") { return false }
  next = @text.get(@name.size) else return false
  if next == '\t' { names.has('\t') } else { names.contains(@note) }
}

// Each way to read a label's text, from the longest name down to the usual one.
pub fn label_readings(text: [u8]) -> List<Label> {
  usual = parse_label(text) else return []
  if text.starts_with("\"") { return [usual] }
  ends: [Int?; 3] = [text.size, time_start(text), text.find_last('\t')]
  var readings = List<Label>()
  for end in ends {
    if end is some(at) and usual.name.size < at { readings.push(cut_label(text, at)) }
  }

  readings + [usual]
}

// Where the spaces before a closing time begin. Pasting a patch often turns its tabs into spaces.
fn time_start(text: [u8]) -> Int? {
  var rest = text
  for _ in 0..3 { rest = rest[..try rest.find_last(' ')] }
  if parse_time(text[rest.size..].trim()) is none { return none }
  rest.trim_end().size
}

// Reads a time as diff writes it, such as "2027-01-07 09:30:00.000000000 +0100".
fn parse_time(text: [u8]) -> Moment? {
  [date, clock, zone] = text.words().list() else return none
  if zone.size != 5 { return none }
  time.parse(concat([date, "T", clock, zone[..3], ":", zone[3..]]))
}

// Separates the two names on a "diff --git" line. Git doesn't quote a name for having spaces, so
// this returns none if they could be split in several ways.
pub fn split_git_names(text: [u8]) -> (List<u8>, List<u8>)? {
  if text.starts_with("\"") {
    (old_name, rest) = try cut_quoted(text)
    return (old_name, try parse_name(try rest.strip_prefix(" ")))
  }

  new_prefix = if text.starts_with("b/") { " a/" } else { " b/" }
  space = try (text.find_bytes(" \"")
    else space_between_twins(text)
    else find_only(text, new_prefix)
    else find_only(text, " "))
  (copy text[..space], try parse_name(text[space + 1..]))
}

// The same for a rename or a copy, whose paths show where the names end.
pub fn split_renamed_names(text: [u8], source: [u8], target: [u8]) -> (List<u8>, List<u8>)? {
  if text.has('"') { return split_git_names(text) }

  // With the source in place of the target, both names have the same path, unless just one is
  // absolute.
  if source.starts_with("/") != target.starts_with("/") { return none }
  before_target = try text.strip_suffix(target)
  space = try space_between_twins(concat([before_target, source]))
  if space >= before_target.size { return none }
  (copy text[..space], copy text[space + 1..])
}

// Whether a "diff --git" line can be split so that it has the labels' names, or their paths under
// other prefixes. Only /dev/null stands for any name.
pub fn lists_labels(text: [u8], old_label: Label, new_label: Label) -> Bool {
  (is_any_old, is_any_new) = (old_label.name == null_device, new_label.name == null_device)
  paths = without_git_prefixes(old_label.name, new_label.name)

  // With only one label to match, a piece of a path that has a space could fit.
  twins = if is_any_old or is_any_new { twin_names(text) } else { [] }
  if twins.is_empty() {
    return has_split(text, paths, (old_name, new_name) => {
      fits_labels(old_name, new_name, old_label, new_label, paths)
    })
  }

  twins.any(((old_name, new_name)) => fits_labels(old_name, new_name, old_label, new_label, paths))
}

// Whether the line can be split into the labels' own names, as git writes one path under two
// prefixes that end in a slash. A prefix such as "b/x x/" can give another split one path twice.
pub fn lists_labels_as_git(text: [u8], old_label: Label, new_label: Label) -> Bool {
  has_split(text, without_git_prefixes(old_label.name, new_label.name), (old_name, new_name) => {
    has_label_names(old_name, new_name, old_label, new_label)
      and base_name(old_name) == base_name(new_name)
  })
}

// The paths are the labels' own, without their prefixes.
fn fits_labels(
  old_name: [u8],
  new_name: [u8],
  old_label: Label,
  new_label: Label,
  paths: Paths,
) -> Bool {
  if has_label_names(old_name, new_name, old_label, new_label) { return true }
  listed = without_git_prefixes(old_name, new_name)
  (old_label.name == null_device or listed.old_path == paths.old_path)
    and (new_label.name == null_device or listed.new_path == paths.new_path)
}

fn has_label_names(old_name: [u8], new_name: [u8], old_label: Label, new_label: Label) -> Bool {
  (old_label.name == null_device or old_label.name == old_name)
    and (new_label.name == null_device or new_label.name == new_name)
}

fn base_name(name: [u8]) -> [u8] { name.cut_last('/').1 else name }

// The names from each split of a "diff --git" line that gives one path twice.
fn twin_names(text: [u8]) -> List<(List<u8>, List<u8>)> {
  spaces: [Int?; 3] = [
    space_between_twins(text),
    space_after_quoted(text),
    space_before_quoted(text),
  ]
  spaces.filter_map(space => {
    names = try split_at(text, try space)
    if shared_path(names.0, names.1) is none { none } else { some(names) }
  })
}

// Whether a "diff --git" line can be split so that it names a rename's or a copy's files. If a
// folder is given, the names have to put them in that one.
pub fn lists_rename(text: [u8], source: [u8], target: [u8], folder: [u8]?) -> Bool {
  paths = Paths {
    old_path: concat([folder else "", as_named(source)]),
    new_path: concat([folder else "", as_named(target)]),
  }

  has_split(text, paths, (old_name, new_name) => {
    rename_folder(old_name, new_name, source, target) is some(listed)
      and (folder is none or folder == listed)
  })
}

// Whether a space divides the text into two names that fit, which have to end in these paths.
// Trying every space would take quadratic time, so this tries one for each way that names can fit.
fn has_split(text: [u8], paths: Paths, fits: fn([u8], [u8]) -> Bool) -> Bool {
  Paths { old_path, new_path } = paths
  spaces: [Int?; 6] = [
    space_between_twins(text),
    space_after_quoted(text),
    space_before_quoted(text),
    // The old name has no prefix, or the new one has none, or a or b and its slashes.
    old_path.size,
    text.size - new_path.size - 1,
    text.strip_suffix(new_path).map(before => before.trim_end_chars("/").size - 2),
  ]

  if any_fits(text, spaces, fits) { return true }

  // The old name has a prefix. At most one split shows a submodule, so two are enough to try.
  old_ending = concat(["/", old_path, " "])
  after_old_path: [Int?; 2] = [
    text.find_bytes(old_ending).map(at => at + old_ending.size - 1),
    text.strip_suffix(new_path)?.find_last_bytes(old_ending).map(at => at + old_ending.size - 1),
  ]

  any_fits(text, after_old_path, fits)
}

fn any_fits(text: [u8], spaces: [Int?], fits: fn([u8], [u8]) -> Bool) -> Bool {
  spaces.any(space => {
    space is some(at)
      and split_at(text, at) is some((old_name, new_name))
      and fits(old_name, new_name)
  })
}

// The names on the two sides of this position, or none if it isn't a space between two names.
fn split_at(text: [u8], at: Int) -> (List<u8>, List<u8>)? {
  if text.get(at) != ' ' { return none }
  (try parse_name(text[..at]), try parse_name(text[at + 1..]))
}

// Where the space has to be if the first name is quoted.
fn space_after_quoted(text: [u8]) -> Int? {
  cut_quoted(text).map(((_, rest)) => text.size - rest.size)
}

// Where it has to be if the second is.
fn space_before_quoted(text: [u8]) -> Int? { text.strip_suffix("\"")?.find_last_bytes(" \"") }

// The position of the space that has the same path on both sides of it, bare or after a prefix.
fn space_between_twins(text: [u8]) -> Int? {
  if separates_twins(text, text.size / 2) { return text.size / 2 }

  // What follows the first prefix is "PATH PREFIX/PATH", whose middle lies between the two paths.
  rest = try after_prefix(text)
  path = try after_prefix(rest[rest.size / 2..])
  space = text.size - rest.size + path.size
  if separates_twins(text, space) { space } else { none }
}

fn separates_twins(text: [u8], at: Size) -> Bool {
  text.get(at) == ' ' and shared_path(text[..at], text[at + 1..]) is not none
}

fn find_only(text: [u8], part: [u8]) -> Int? {
  at = try text.find_bytes(part)
  if text.find_last_bytes(part) == at { at } else { none }
}

// The path that two names have in common, if they differ in no more than their first folder.
fn shared_path(old_name: [u8], new_name: [u8]) -> [u8]? {
  if old_name == new_name { return old_name }
  path = try after_prefix(old_name)
  if after_prefix(new_name) == path { path } else { none }
}

// What follows a name's first folder, which takes its whole run of slashes with it.
fn after_prefix(name: [u8]) -> [u8]? { without_slashes(try name.cut('/').1) }

// The same, if the name begins with this prefix.
fn without_prefix(name: [u8], prefix: [u8]) -> [u8]? {
  without_slashes(try name.strip_prefix(prefix))
}

// There are seldom any, and testing for one is quicker than trimming.
fn without_slashes(rest: [u8]) -> [u8] {
  if rest.starts_with("/") { rest.trim_start_chars("/") } else { rest }
}

// The folder that a rename's source and target are relative to, which is empty unless they're in a
// submodule. Returns none if the names are of other files.
pub fn rename_folder(old_name: [u8], new_name: [u8], source: [u8], target: [u8]) -> List<u8>? {
  old_folders = try folders_before(old_name, source)
  new_folders = try folders_before(new_name, target)
  folder = shared_path(old_folders, new_folders) else return []

  // A submodule's folder is never absolute, so that's a prefix which both names have.
  if folder.starts_with("/") { [] } else { copy folder }
}

// What the name has in front of the path.
fn folders_before(name: [u8], path: [u8]) -> [u8]? {
  folders = try name.strip_suffix(as_named(path))
  if folders.is_empty() or folders.ends_with("/") { folders } else { none }
}

// Git drops an absolute path's first slash from its name.
fn as_named(path: [u8]) -> [u8] { path.strip_prefix("/") else path }

pub data Paths { old_path: List<u8>, new_path: List<u8> }

// Git can be set to write other prefixes than a/ and b/, or none. A reversed diff swaps them.
pub fn without_git_prefixes(old_name: [u8], new_name: [u8]) -> Paths {
  if shared_path(old_name, new_name) is some(path) {
    return Paths { old_path: path, new_path: path }
  }

  if without_prefix(old_name, "b/") is some(old_path)
      and without_prefix(new_name, "a/") is some(new_path) {
    return Paths { old_path, new_path }
  }

  without_usual_prefixes(old_name, new_name)
}

// Removes a/ and b/, unless one of the names shows that the patch doesn't use them as prefixes.
pub fn without_usual_prefixes(old_name: [u8], new_name: [u8]) -> Paths {
  old_rest = if old_name == null_device { old_name } else { without_prefix(old_name, "a/") }
  new_rest = if new_name == null_device { new_name } else { without_prefix(new_name, "b/") }
  if old_rest is some(old_path) and new_rest is some(new_path) {
    return Paths { old_path, new_path }
  }

  Paths { old_path: old_name, new_path: new_name }
}
