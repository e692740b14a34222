// File names, as diff and git write them.

import time

// Returns the name at the start of the text, and what follows it. The name has to begin with a
// double quote, and has C's escapes. Returns none if it's malformed.
pub fn cut_quoted(text: [u8]) -> (List<u8>, [u8])? {
  var rest = try text.strip_prefix("\""), name = List<u8>()
  loop {
    match try rest.first() {
      '"' => return (name, rest[1..])
      '\\' => {
        (byte, after) = try cut_escape(rest[1..])
        name.push(byte)
        rest = after
      }
      else => {
        name.push(rest[0])
        rest = rest[1..]
      }
    }
  }
}

// Takes the text after a backslash. Returns the byte that the escape stands for, and what's left.
fn cut_escape(text: [u8]) -> (u8, [u8])? {
  if escaped_byte(try text.first()) is some(byte) { return (byte, text[1..]) }
  code = try (try text.slice(0, 3)).parse_digits(8)
  (try u8.of(code), text[3..])
}

table escaped_byte(letter: u8) -> u8? {
  'a'  => 7
  'b'  => 8
  't'  => 9
  'n'  => 10
  'v'  => 11
  'f'  => 12
  'r'  => 13
  '"'  => '"'
  '\\' => '\\'
  else => none
}

// What a "--- " or "+++ " line says. The note is usually a time or a revision.
pub data Label { name: List<u8>, note: [u8] }

const null_device = "/dev/null"

// Subversion keeps the name of a missing file, and says so in the note.
pub fn Label.names_no_file(self) -> Bool { @name == null_device or @note == "(nonexistent)" }

pub fn Label.is_at_epoch(self) -> Bool { parse_time(@note) == Moment.epoch() }

// Takes what follows the "--- " or "+++ ". Returns none if its quoting is malformed.
pub fn parse_label(text: [u8]) -> Label? {
  if text.starts_with("\"") {
    (name, rest) = try cut_quoted(text)
    if rest.first() is some(next) and not next.is_space() { return none }
    return Label { name, note: rest.trim() }
  }

  end = text.find('\t') else time_start(text) else text.size
  Label { name: copy text[..end], note: text[end..].trim() }
}

// Where the spaces before a closing time begin. Pasting a patch often turns its tabs into spaces.
fn time_start(text: [u8]) -> Int? {
  var rest = text
  for _ in 0..3 { rest = rest[..try rest.find_last(' ')] }
  if parse_time(text[rest.size..].trim()) is none { return none }
  rest.trim_end().size
}

// Reads a time as diff writes it, such as "2027-01-07 09:30:00.000000000 +0100".
fn parse_time(text: [u8]) -> Moment? {
  [date, clock, zone] = text.words().list() else return none
  if zone.size != 5 { return none }
  time.parse(concat([date, "T", clock, zone[..3], ":", zone[3..]]))
}

// Removes a/ and b/, unless one of the names shows that the patch doesn't use them as prefixes.
pub fn without_usual_prefixes(old_name: [u8], new_name: [u8]) -> ([u8], [u8]) {
  old_path = if old_name == null_device { old_name } else { old_name.strip_prefix("a/") }
  new_path = if new_name == null_device { new_name } else { new_name.strip_prefix("b/") }
  if (old_path, new_path) is (some(a), some(b)) { (a, b) } else { (old_name, new_name) }
}
