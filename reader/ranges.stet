// The line that begins a hunk, such as "@@ -10,3 +12,4 @@ fn main() {".

// The lines that a hunk covers in one version of a file, as its header gives them. Lines are
// numbered from 1. If count is 0, start is the line before the gap, or 0 at the top of the file.
pub data Range { start: Int, count: Int } where is_range(start, count)

// The upper limit leaves room to number the line after the range.
fn is_range(start: Int, count: Int) -> Bool {
  start >= 0 and count >= 0 and (start > 0 or count == 0) and count < Int.max_value() - start
}

// The number of the range's first line. For an empty range, it's the line after the gap.
pub fn Range.first(self) -> Int {
  claim result == lines_above(self) + 1

  if @count == 0 { @start + 1 } else { @start }
}

// The number of the first line after the range.
pub fn Range.end(self) -> Int { @first() + @count }

// Whether this range is over by the time that the other begins.
pub fn Range.precedes(self, other: Range) -> Bool {
  claim result == (lines_above(self) + @count <= lines_above(other))

  @end() <= other.first()
}

// Whether the ranges share a line, or one is a gap between two lines of the other.
pub fn Range.overlaps(self, other: Range) -> Bool {
  not @precedes(other) and not other.precedes(self)
}

pub data HunkHeader { old_range: Range, new_range: Range, heading: [u8] }

// Reads a header, given without its line ending. Returns none if the line isn't one.
pub fn parse_hunk_header(line: [u8]) -> HunkHeader? {
  claim if result is some(header) { declares(line, header.old_range, header.new_range) }

  (old_text, after_old) = (try line.strip_prefix("@@ -")).cut(' ')
  (new_text, after_new) = (try (try after_old).strip_prefix("+")).cut(' ')
  heading = try (try after_new).strip_prefix("@@")
  old_range = try parse_range(old_text)
  new_range = try parse_range(new_text)
  spec old_end = 4 + old_text.size
  spec new_end = old_end + 2 + new_text.size
  prove line[4..old_end] == old_text and line[old_end + 2..new_end] == new_text
  prove line[new_end..].starts_with(" @@")
  HunkHeader { old_range, new_range, heading: heading.strip_prefix(" ") else heading }
}

// Reads "START,COUNT", or "START" for a single line.
fn parse_range(text: [u8]) -> Range? {
  claim if result is some(range) { spells_range(text, range) }
  claim every range: Range {
    if spells_range(text, range) { result == range }
  }

  (start_digits, count_digits) = text.cut(',')
  start = try start_digits.parse_digits(10)
  count = if count_digits is some(digits) { try digits.parse_digits(10) } else { 1 }
  if is_range(start, count) { Range { start, count } } else { none }
}

// The claims above are written in terms of these definitions.

spec fn lines_above(range: Range) -> Int { range.start - min(range.count, 1) }

// Whether the line begins "@@ -OLD +NEW @@", with these ranges for OLD and NEW.
pub spec fn declares(line: [u8], old_range: Range, new_range: Range) -> Bool {
  opaque
  any old_end in 0..line.size {
    any new_end in 0..line.size { declares_at(line, old_range, old_end, new_range, new_end) }
  }
}

// The same, given where OLD and NEW end.
spec fn declares_at(
  line: [u8],
  old_range: Range,
  old_end: Int,
  new_range: Range,
  new_end: Int,
) -> Bool {
  4 <= old_end
    and old_end + 2 <= new_end <= line.size
    and line.starts_with("@@ -")
    and spells_range(line[4..old_end], old_range)
    and line[old_end..].starts_with(" +")
    and spells_range(line[old_end + 2..new_end], new_range)
    and line[new_end..].starts_with(" @@")
}

spec fn spells_range(text: [u8], range: Range) -> Bool {
  (spells_number(text, range.start) and range.count == 1) or any comma, byte in text {
    byte == ','
      and spells_number(text[..comma], range.start)
      and spells_number(text[comma + 1..], range.count)
  }
}

spec fn spells_number(text: [u8], number: Int) -> Bool {
  text.size > 0
    and (every byte in text { '0' <= byte <= '9' })
    and value_of_digits(text, 10) == number
}

// What follows a header's line doesn't change what it declares.
pub proof fn still_declares(line: [u8], longer: [u8], old_range: Range, new_range: Range) {
  require declares(line, old_range, new_range) and longer.starts_with(line)

  claim declares(longer, old_range, new_range) and longer.starts_with("@@ -")
}

// No line that declares two ranges is refused, or read as any others.
pub proof fn declared_ranges_are_read(
  line: [u8],
  old_range: Range,
  old_end: Int,
  new_range: Range,
  new_end: Int,
) {
  require declares_at(line, old_range, old_end, new_range, new_end)

  claim parse_hunk_header(line) is some(header)
    and header.old_range == old_range
    and header.new_range == new_range

  range_has_no_space(line[4..old_end], old_range)
  prove line[4..].cut(' ') == (line[4..old_end], line[old_end + 1..])
  prove line[old_end + 2..].cut(' ') == (line[old_end + 2..new_end], line[new_end + 1..])
}

proof fn range_has_no_space(text: [u8], range: Range) {
  require spells_range(text, range)

  claim every byte in text { byte != ' ' }
}
