// The line that begins a hunk, such as "@@ -10,3 +12,4 @@ fn main() {".

// The lines that a hunk covers in one version of a file, as its header gives them. Lines are
// numbered from 1. If count is 0, start is the line before the gap, or 0 at the top of the file.
pub data Range { start: Int, count: Int } where is_range(start, count)

// The upper limit leaves room to number the line after the range.
fn is_range(start: Int, count: Int) -> Bool {
  start >= 0 and count >= 0 and (start > 0 or count == 0) and count < Int.max_value() - start
}

// The number of the range's first line. For an empty range, it's the line after the gap.
pub fn Range.first(self) -> Int {
  if @count == 0 { @start + 1 } else { @start }
}

// The number of the first line after the range.
pub fn Range.end(self) -> Int { @first() + @count }

// Whether this range is over by the time that the other begins.
pub fn Range.precedes(self, other: Range) -> Bool { @end() <= other.first() }

// Whether the ranges share a line, or one is a gap between two lines of the other.
pub fn Range.overlaps(self, other: Range) -> Bool {
  not @precedes(other) and not other.precedes(self)
}

pub data HunkHeader { old_range: Range, new_range: Range, heading: [u8] }

// Reads a header, given without its line ending. Returns none if the line isn't one.
pub fn parse_hunk_header(line: [u8]) -> HunkHeader? {
  (old_text, after_old) = (try line.strip_prefix("@@ -")).cut(' ')
  (new_text, after_new) = (try (try after_old).strip_prefix("+")).cut(' ')
  heading = try (try after_new).strip_prefix("@@")
  HunkHeader {
    old_range: try parse_range(old_text),
    new_range: try parse_range(new_text),
    heading: heading.strip_prefix(" ") else heading,
  }
}

// Reads "START,COUNT", or "START" for a single line.
fn parse_range(text: [u8]) -> Range? {
  (start_digits, count_digits) = text.cut(',')
  start = try start_digits.parse_digits(10)
  count = if count_digits is some(digits) { try digits.parse_digits(10) } else { 1 }
  if is_range(start, count) { Range { start, count } } else { none }
}
