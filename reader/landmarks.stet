// Where a text's hunks begin, found by looking at every position and not by reading the patch.
// Claims count these to say that the reader misses none. Nothing here is compiled.
//
// A hunk's own lines can't be taken for one, since each is empty or begins with a mark.

import ./cursor { Cursor }

// How many lines before this position begin with "@@ -".
pub spec fn hunks_before(text: [u8], end: Int) -> Int {
  opaque
  range_list(0, end).count(at => is_first_column(text, at) and appears_at(text, "@@ -", at))
}

// A byte order mark at the start of a line takes up no column.
pub spec fn is_first_column(text: [u8], at: Int) -> Bool {
  begins_line(text, at) or follows_byte_order_mark(text, at)
}

spec fn begins_line(text: [u8], at: Int) -> Bool { at == 0 or text.get(at - 1) == '\n' }

spec fn follows_byte_order_mark(text: [u8], at: Int) -> Bool {
  3 <= at <= text.size
    and begins_line(text, at - 3)
    and text[at - 3] == 0xef
    and text[at - 2] == 0xbb
    and text[at - 1] == 0xbf
}

pub spec fn is_between_lines(input: Cursor) -> Bool {
  begins_line(input.text, input.at) or input.at == input.text.size
}

// Whether the cursor has moved on from the earlier one, past the starts of just this many hunks.
pub spec fn has_passed(input: Cursor, earlier: Cursor, hunks: Int) -> Bool {
  input.follows(earlier)
    and hunks_before(input.text, input.at) == hunks_before(input.text, earlier.at) + hunks
}

// In a move along one line, only the first position can be a landmark.
pub proof fn pass_line(input: Cursor, earlier: Cursor) {
  spec text = earlier.text
  spec start = earlier.at

  require input.follows(earlier) and (input.at > start or start == text.size)
  require every at in start..input.at - 1 { text[at] != '\n' }
  require every at in start + 1..min(input.at, start + 4) { not follows_byte_order_mark(text, at) }

  claim has_passed(
    input,
    earlier,
    hunks: Int(is_first_column(text, start) and appears_at(text, "@@ -", start)),
  )

  if input.at > start {
    pass_position(text, start)
    pass_nothing(text, start + 1, input.at)
  }
}

// Every landmark has a space in it.
pub proof fn pass_without_spaces(input: Cursor, earlier: Cursor) {
  require input.follows(earlier) and is_between_lines(input)
  require every at in earlier.at..input.at { input.text[at] != ' ' }

  claim has_passed(input, earlier, hunks: 0)

  prove every at in earlier.at..input.at { not appears_at(input.text, "@@ -", at) } by {
    prove if appears_at(input.text, "@@ -", at) {
      input.text[at] == '@' and input.text[at + 1] == '@' and input.text[at + 2] == ' '
    }
  }

  pass_nothing(input.text, earlier.at, input.at)
}

proof fn pass_nothing(text: [u8], start: Int, end: Int) {
  require 0 <= start <= end
  require every at in start..end {
    not (is_first_column(text, at) and appears_at(text, "@@ -", at))
  }

  decreases end - start

  claim hunks_before(text, end) == hunks_before(text, start)

  if end > start {
    pass_nothing(text, start, end - 1)
    pass_position(text, end - 1)
  }
}

proof fn pass_position(text: [u8], at: Int) {
  require 0 <= at

  claim hunks_before(text, at + 1)
    == hunks_before(text, at) + Int(is_first_column(text, at) and appears_at(text, "@@ -", at))
}
