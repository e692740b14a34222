// The diffs that a NUL or a terminal's colors keep out of the first column, so that they aren't
// landmarks. Claims use these to say that no commentary hides one. Nothing here is compiled.

import ./cursor { line_after }
import ./landmarks { begins_git_header, is_first_column }

// Whether this stretch of the text can be commentary without hiding a change.
pub spec fn hides_nothing(text: [u8], start: Int, end: Int) -> Bool {
  opaque
  every at in start..end { not is_hidden_at(text, at) }
}

spec fn is_hidden_at(text: [u8], at: Int) -> Bool {
  is_hidden_after_nul(text, at)
    or (is_first_column(text, at)
      and (is_colored(text, "diff --git ", at) or is_colored(text, "@@", at)))
}

// Whether the header below this commentary follows a NUL, as `git log -z` writes one, and so isn't
// a landmark. A File doesn't know its place in the text, so claims tell by its commentary, which
// only ends in the middle of a line if it ends with that NUL or with a byte order mark.
pub spec fn puts_header_after_nul(commentary: [u8]) -> Bool { commentary.last() == 0 }

// Of several git headers after the NULs of one line, only the last counts.
pub spec fn is_hidden_after_nul(text: [u8], at: Int) -> Bool {
  text.get(at - 1) == 0
    and (is_colored(text, "diff --git ", at)
      or (begins_git_header(text, at) and not has_later_mark(text, at)))
}

// Whether the rest of this line has another NUL and "diff --git ".
spec fn has_later_mark(text: [u8], at: Int) -> Bool {
  require 0 <= at <= text.size

  any later in at + 1..line_after(text, at) {
    text[later - 1] == 0 and appears_at(text, "diff --git ", later)
  }
}

// Whether the text has color codes at this position, and then the mark.
pub spec fn is_colored(text: [u8], mark: [u8], at: Int) -> Bool {
  any end in 0..text.size {
    are_color_codes(text, at, end) and appears_at(text, mark, end)
  }
}

// Whether these bytes are one code or more, each of ESC, "[", any digits and semicolons, and "m".
pub spec fn are_color_codes(text: [u8], start: Int, end: Int) -> Bool {
  0 <= start < end <= text.size
    and text[start] == 0x1b
    and text[end - 1] == 'm'
    and every at in start + 1..end {
      match text[at - 1] {
        0x1b => text[at] == '['
        'm' => text[at] == 0x1b
        else => text[at] is '0'..='9' | ';' | 'm'
      }
    }
}
