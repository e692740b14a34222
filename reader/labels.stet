// The "--- " and "+++ " lines, which label a file's old and new versions.

import time
import ./quoting { cut_quoted }

// What a "--- " or "+++ " line says. The note is usually a time or a revision, and the text is the
// name and the note as they were written.
pub data Label { name: List<u8>, note: [u8], text: [u8] }

pub data Labels { old_label: Label, new_label: Label }

pub const null_device = "/dev/null"

pub fn Label.is_null(self) -> Bool { @name == null_device }

// Whether this version of the file doesn't exist. Subversion keeps the name of a missing file, and
// says so in the note.
pub fn Label.is_missing(self) -> Bool { @is_null() or @note == "(nonexistent)" }

pub fn Label.is_at_epoch(self) -> Bool { parse_time(@note) == Moment.epoch() }

// Takes what follows the "--- " or "+++ ". Returns none if its quoting is malformed.
pub fn parse_label(text: [u8]) -> Label? {
  if text.starts_with("\"") {
    (name, rest) = try cut_quoted(text)
    if rest.first() is some(next) and not next.is_space() { return none }
    return Label { name, note: rest.trim(), text }
  }

  cut_label(text, text.find('\t') else time_start(text) else text.size)
}

fn cut_label(text: [u8], end: Size) -> Label {
  require end <= text.size

  Label { name: copy text[..end], note: text[end..].trim(), text }
}

// Whether the name was cut at a tab or a time that this "diff --git" line has too.
pub fn Label.may_go_on(self, line: [u8]) -> Bool {
  if @text.starts_with("\"") { return false }
  next = @text.get(@name.size) else return false
  if next == '\t' { line.has('\t') } else { line.contains(@note) }
}

// Each way to read the label's text, from the longest name down to this one.
pub fn Label.readings(take self) -> List<Label> {
  if @text.starts_with("\"") { return [self] }
  ends: [Int?; 3] = [@text.size, time_start(@text), @text.find_last('\t')]
  var readings = List<Label>()
  for end in ends {
    if end is some(at) and @name.size < at { readings.push(cut_label(@text, at)) }
  }

  readings + [self]
}

// Where the spaces before a closing time begin. Pasting a patch often turns its tabs into spaces.
fn time_start(text: [u8]) -> Int? {
  var rest = text
  for _ in 0..3 { rest = rest[..try rest.find_last(' ')] }
  if parse_time(text[rest.size..].trim()) is none { return none }
  rest.trim_end().size
}

// Reads a time as diff writes it, such as "2027-01-07 09:30:00.000000000 +0100".
fn parse_time(text: [u8]) -> Moment? {
  [date, clock, zone] = text.words().list() else return none
  if zone.size != 5 { return none }
  time.parse(concat([date, "T", clock, zone[..3], ":", zone[3..]]))
}
