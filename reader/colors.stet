// The codes that color a diff for a terminal. They can't be told from a file's own bytes, so such a
// diff is refused and not read.

import ./cursor { Cursor }
import ./landmarks { are_color_codes, is_colored }

const code_start = "\u{1b}["
const code_numbers = ascii_set("0123456789;")

// Whether color codes come next, and then a git header or a hunk.
pub fn starts_colored_diff(input: Cursor) -> Bool {
  claim if not result {
    not is_colored(input.text, "diff --git ", input.at)
      and not is_colored(input.text, "@@", input.at)
  }

  rest = after_colors(input.text, input.at) else return false
  rest.starts_with("diff --git ") or rest.starts_with("@@")
}

// The same for just a git header, which can also follow a NUL.
pub fn starts_colored_git_header(input: Cursor) -> Bool {
  claim result or not is_colored(input.text, "diff --git ", input.at)

  after_colors(input.text, input.at)?.starts_with("diff --git ") == true
}

// What follows the color codes at this position, or none if there aren't any.
inline fn after_colors(text: [u8], start: Size) -> [u8]? {
  require start <= text.size
  claim every end in 0..text.size {
    if are_color_codes(text, start, end) and text[end] != 0x1b { result == text[end..] }
  }

  var at = start
  while text[at..].starts_with(code_start) {
    invariant start <= at <= text.size and (at == start or text[at - 1] == 'm')
    invariant every end in 0..at {
      if are_color_codes(text, start, end) { text[end] == 0x1b }
    }

    decreases text.size - at

    last = text.skip(at + code_start.size, code_numbers)
    if text.get(last) != 'm' { return none }
    at = last + 1
  }

  if at > start { text[at..] } else { none }
}
