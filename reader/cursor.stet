// A position in a patch's text, which moves a line at a time. To look ahead, move a copy.

import ./errors { Error, Problem }

const lf_or_nul = ascii_set("\n\u{0}")

pub type Cursor { pub readonly text: [u8], pub readonly at: Size } where at <= text.size

pub fn Cursor.new(text: [u8]) -> Cursor { Cursor { text, at: 0 } }

pub fn Cursor.is_done(self) -> Bool { @at == @text.size }

pub fn Cursor.starts_with(self, prefix: [u8]) -> Bool { @text[@at..].starts_with(prefix) }

// Returns the next line without its LF or CR LF, and doesn't move.
pub fn Cursor.peek(self) -> [u8] {
  (line, _) = @text[@at..].cut('\n')
  line.strip_suffix("\r") else line
}

// Moves past the next line, and returns it without its LF. A CR stays, as it may be content.
pub fn Cursor.next_line(edit self) -> [u8] {
  start = @at
  end = start + @text[start..].find_or_end('\n')
  @at = min(end + 1, @text.size)  // The text's last line may have no LF.
  @text[start..end]
}

pub fn Cursor.skip_line(edit self) {
  claim @follows(old self) and (@at > old @at or @is_done())
  claim @at == line_after(@text, old @at)

  _ = @next_line()
}

// Moves past the line's next run of NULs and returns true, or past the whole line if it has none.
pub fn Cursor.skip_through_nuls(edit self) -> Bool {
  claim @follows(old self) and (@at > old @at or @is_done())
  claim every at in old @at..@at - 1 {
    @text[at] != '\n' and (@text[at] != 0 or @text[at + 1] == 0)
  }

  claim result == (@at > old @at and @text[@at - 1] == 0)
  claim result or @is_done() or @text[@at - 1] == '\n'

  end = @at + @text[@at..].find_in_or_end(lf_or_nul)
  has_nul = @text.get(end) == 0
  @at = if has_nul { @text.skip(end, "\u{0}") } else { min(end + 1, @text.size) }
  has_nul
}

// Moves past a prefix if it comes next, even though that's only part of a line.
pub fn Cursor.skip_prefix(edit self, prefix: [u8]) {
  if @starts_with(prefix) { @at += prefix.size }
}

pub fn Cursor.skip_empty_lines(edit self) {
  claim @follows(old self)
  claim every at in old @at..@at { @text[at] is '\r' | '\n' }
  claim @at == old @at or @is_done() or @text[@at - 1] == '\n'

  while not @is_done() and @peek().is_empty() { @skip_line() }
}

// The text from an earlier position up to this one.
pub fn Cursor.since(self, start: Size) -> [u8] {
  require start <= @at

  @text[start..@at]
}

// Whether this is the earlier cursor after it has read exactly these bytes.
pub spec fn Cursor.has_read(self, earlier: Cursor, bytes: [u8]) -> Bool {
  @follows(earlier) and @text[earlier.at..@at] == bytes
}

pub spec fn Cursor.follows(self, earlier: Cursor) -> Bool {
  @text == earlier.text and @at >= earlier.at
}

// Where the line after this position begins, or the text's size if there's none.
pub spec fn line_after(text: [u8], at: Int) -> Int {
  require 0 <= at <= text.size

  claim at <= result <= text.size and (result > at or at == text.size)
  claim result == text.size or text[result - 1] == '\n'
  claim every inside in at..result - 1 { text[inside] != '\n' }

  min(at + text[at..].find_or_end('\n') + 1, text.size)
}

// An error on the line that comes next.
pub fn Cursor.error(self, problem: Problem) -> Error {
  Error { line_number: @text[..@at].count(byte => byte == '\n') + 1, problem }
}
