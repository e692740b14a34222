// The codes that color a diff for a terminal. They can't be told from a file's own bytes, so such a
// diff is refused and not read.

import ./cursor { Cursor }
import ./git_line { git_mark }
import ./hidden { are_color_codes, is_colored }

const code_start = "\u{1b}["
const code_numbers = ascii_set("0123456789;")

pub type ColoredStart = git_header | hunk

// What begins behind the color codes that come next. Returns none if there are no codes, or if
// they color anything else. It's inline because every line of commentary asks.
pub inline fn colored_start(input: Cursor) -> ColoredStart? {
  claim if is_colored(input.text, "diff --git ", input.at) { result == :git_header }
  claim if is_colored(input.text, "@@", input.at) { result is not none }

  rest = try after_colors(input.text, input.at)
  if rest.starts_with(git_mark) { return :git_header }
  if rest.starts_with("@@") { :hunk } else { none }
}

pub fn starts_colored_diff(input: Cursor) -> Bool { colored_start(input) is not none }

// What follows the color codes at this position, or none if there aren't any.
inline fn after_colors(text: [u8], start: Size) -> [u8]? {
  require start <= text.size
  claim every end in 0..text.size {
    if are_color_codes(text, start, end) and text[end] != 0x1b { result == text[end..] }
  }

  var at = start
  while text[at..].starts_with(code_start) {
    invariant start <= at <= text.size and (at == start or text[at - 1] == 'm')
    invariant every end in 0..at {
      if are_color_codes(text, start, end) { text[end] == 0x1b }
    }

    decreases text.size - at

    last = text.skip(at + code_start.size, code_numbers)
    if text.get(last) != 'm' { return none }
    at = last + 1
  }

  if at > start { text[at..] } else { none }
}
