// A hunk and its lines.

import ./colors { starts_colored_diff }
import ./cursor { Cursor }
import ./errors { Error }
import ./landmarks { has_passed, is_between_lines, pass_line, pass_without_spaces }
import ./ranges { Range, declares, parse_hunk_header, still_declares }

// What the patch does with a line, and the line's number in each version of the file that has it.
pub type LineChange =
  | kept(old_number: Int, new_number: Int)
  | removed(old_number: Int)
  | added(new_number: Int)

// The words after this depend on the language that diff was run in.
pub const no_newline_mark = "\\ "

pub type Line {
  pub readonly change: LineChange,
  // The line without its mark or its LF. A CR before the LF stays.
  pub readonly text: [u8],
  // False if the patch marks this line "No newline at end of file". If one version goes on below a
  // kept line, as it can when whitespace is ignored, the mark is only true of the other.
  pub readonly has_newline: Bool,
  // Editors and mailers strip the space that marks an empty kept line.
  has_mark: Bool,
  // All that the patch has between this line's text and the next line.
  ending: [u8],
}
  // The text is one whole line of the patch, and it only lacks a newline if a further line says so.
  claim not @text.has('\n') and (@ending.is_empty() or @ending[0] == '\n')
  claim @has_newline == (@ending.size <= 1)
  claim @has_newline or @ending[1..].starts_with("\\ ")
  claim every at in 1..@ending.size - 1 { @ending[at] != '\n' }
  claim @has_mark or (@change is :kept(_, _) and (@text.is_empty() or @text == "\r"))

pub type Hunk {
  pub readonly old_range: Range,
  pub readonly new_range: Range,
  // What follows the header's second @@, which is usually the enclosing function.
  pub readonly heading: [u8],
  pub readonly lines: List<Line>,
  // The header as it was written, since "-3" and "-3,1" are the same range. It includes any empty
  // lines before it.
  header: [u8],
}
  // Its ranges are the ones in its header, and it has just the lines that they declare.
  claim is_header_for(@header, @old_range, @new_range)
  claim old_count(@lines) == @old_range.count and new_count(@lines) == @new_range.count
  claim are_numbered(@lines, @old_range.start, @new_range.start)
  // No line of the patch is read as two.
  claim every i in 0..@lines.size - 1 { @lines[i].ending.last() == '\n' }
  claim only_last_lack_newlines(@lines)

// The line's number in the old file, or none if it's added.
pub fn Line.old_number(self) -> Int? {
  claim (result is none) == (@change is :added(_))
  claim if @change is :kept(number, _) | :removed(number) { result == number }

  match @change {
    :kept(number, _) | :removed(number) => number
    :added(_) => none
  }
}

// The line's number in the new file, or none if it's removed.
pub fn Line.new_number(self) -> Int? {
  claim (result is none) == (@change is :removed(_))
  claim if @change is :kept(_, number) | :added(number) { result == number }

  match @change {
    :kept(_, number) | :added(number) => number
    :removed(_) => none
  }
}

fn Line.is_old(self) -> Bool { @change is not :added(_) }

fn Line.is_new(self) -> Bool { @change is not :removed(_) }

// Whether a hunk comes next, perhaps after some empty lines.
pub fn starts_hunk(input: Cursor) -> Bool {
  var ahead = input
  ahead.skip_empty_lines()
  ahead.starts_with("@@")
}

// A merge's hunk begins with an @ for each parent, and one more.
pub fn starts_combined_hunk(input: Cursor) -> Bool {
  input.starts_with("@@@") and input.text[input.text.skip(input.at, "@")..].starts_with(" -")
}

// Reads a header, and then just as many lines as it declares, whatever they look like.
pub fn read_hunk(edit input: Cursor) -> Hunk fails Error {
  proved require is_between_lines(input)
  claim if succeeds {
    has_passed(input, old input, git_files: 0, hunks: 1) and is_between_lines(input)
  }

  claim if succeeds {
    input.has_read(old input, hunk_bytes(result)) and input.at > old input.at
  }

  start = input.at
  input.skip_empty_lines()
  proof pass_without_spaces(input, old input)
  header_start = input
  if starts_combined_hunk(input) { fail input.error(:combined_diff) }
  if starts_colored_diff(input) { fail input.error(:colored_diff) }
  parsed = parse_hunk_header(input.peek()) else fail input.error(:bad_hunk_header)
  input.skip_line()
  header = input.since(start)

  // The line that was parsed is the one that's stored, after any empty lines.
  spec header_line = input.text[header_start.at..input.at]
  prove header_line.starts_with(header_start.peek())
  proof still_declares(header_start.peek(), header_line, parsed.old_range, parsed.new_range)
  prove header[header_start.at - start] == '@'
  prove header.find_or_end('@') == header_start.at - start
  prove header[header_start.at - start..] == header_line
  prove is_header_for(header, parsed.old_range, parsed.new_range)
  proof pass_line(input, header_start)

  old_end = parsed.old_range.end()
  new_end = parsed.new_range.end()
  var old_number = parsed.old_range.first(), new_number = parsed.new_range.first()
  var lines = List<Line>()
  while old_number < old_end or new_number < new_end {
    invariant old_number == parsed.old_range.first() + old_count(lines) and old_number <= old_end
    invariant new_number == parsed.new_range.first() + new_count(lines) and new_number <= new_end
    invariant input.has_read(old input, header + lines.flat_map(line_bytes))
    invariant are_numbered(lines, parsed.old_range.start, parsed.new_range.start)
    invariant every i, line in lines {
      line.ending.last() == '\n' or (i == lines.size - 1 and input.is_done())
    }

    invariant has_passed(input, old input, git_files: 0, hunks: 1) and is_between_lines(input)
    invariant every i, line in lines {
      line.has_newline
        or (old_number == old_end and is_last_old(lines, i))
        or (new_number == new_end and is_last_new(lines, i))
    }

    if input.starts_with(no_newline_mark) { fail input.error(:misplaced_no_newline) }
    line_start = input
    line = read_line(edit input, old_number, new_number)
      else fail header_start.error(:too_few_lines(old_end - old_number, new_end - new_number))

    is_surplus =
      (line.is_old() and old_number == old_end) or (line.is_new() and new_number == new_end)
    if is_surplus { fail line_start.error(:too_many_lines) }
    if line.is_old() { old_number += 1 }
    if line.is_new() { new_number += 1 }

    // Only a version's last line can lack a newline. `diff -w` keeps a line that ends just one.
    is_last = (line.is_old() and old_number == old_end) or (line.is_new() and new_number == new_end)
    if not is_last and not line.has_newline { fail line_start.error(:misplaced_no_newline) }
    lines.push(line)
  }

  Hunk {
    old_range: parsed.old_range,
    new_range: parsed.new_range,
    heading: parsed.heading,
    lines,
    header,
  }
}

// Returns none if what comes next can't be a line of a hunk.
fn read_line(edit input: Cursor, old_number: Int, new_number: Int) -> Line? {
  claim if result is some(line) { input.has_read(old input, line_bytes(line)) }
  claim if result is some(line) { line.ending.last() == '\n' or input.is_done() }
  claim if result is some(line) { not (line.has_newline and input.starts_with("\\ ")) }

  claim if result is not none {
    has_passed(input, old input, git_files: 0, hunks: 0) and is_between_lines(input)
  }

  // A line that has a mark is always taken, whatever else it looks like.
  claim if (old input).text.get(old input.at) is some(' ' | '-' | '+') { result is not none }
  claim if (old input).is_done() { result is none }

  start = input.at
  (change, has_mark): (LineChange, Bool) = match try input.text.get(start) {
    ' ' => (:kept(old_number, new_number), true)
    '-' => (:removed(old_number), true)
    '+' => (:added(new_number), true)
    else => if input.peek().is_empty() {
      (:kept(old_number, new_number), false)
    } else {
      return none
    }
  }

  line = input.next_line()
  proof pass_line(input, old input)
  text = if has_mark { line[1..] } else { line }
  has_newline = not input.starts_with(no_newline_mark)
  if not has_newline { input.skip_line() }
  Line { change, text, has_newline, has_mark, ending: input.since(start + line.size) }
}

table mark(change: LineChange) -> u8 {
  :kept(_, _) => ' '
  :removed(_) => '-'
  :added(_)   => '+'
}

pub fn write_hunk(edit out: List<u8>, hunk: Hunk) {
  claim out == old out + hunk_bytes(hunk)

  out.extend(hunk.header)
  for line in hunk.lines {
    if line.has_mark { out.push(mark(line.change)) }
    out.extend(line.text)
    out.extend(line.ending)
  }
}

// The claims above are written in terms of these definitions.

// This doesn't call `mark`, so that the claims fix what each mark means.
spec fn line_bytes(line: Line) -> List<u8> {
  first: u8 = match line.change {
    :kept(_, _) => ' '
    :removed(_) => '-'
    :added(_) => '+'
  }

  if line.has_mark { [first] + line.text + line.ending } else { line.text + line.ending }
}

pub spec fn hunk_bytes(hunk: Hunk) -> List<u8> { hunk.header + hunk.lines.flat_map(line_bytes) }

// A header is any empty lines, and then one line that declares the ranges.
spec fn is_header_for(header: [u8], old_range: Range, new_range: Range) -> Bool {
  opaque
  line_start = header.find_or_end('@')
  (every at in 0..line_start { header[at] is '\r' | '\n' })
    and declares(header[line_start..], old_range, new_range)
    and every at in line_start..header.size - 1 { header[at] != '\n' }
}

pub spec fn old_count(lines: [Line]) -> Int { lines.count(line => line.change is not :added(_)) }

pub spec fn new_count(lines: [Line]) -> Int { lines.count(line => line.change is not :removed(_)) }

// A line with no newline is the last of the old lines, or the last of the new ones.
spec fn only_last_lack_newlines(lines: [Line]) -> Bool {
  every i, line in lines {
    line.has_newline or is_last_old(lines, i) or is_last_new(lines, i)
  }
}

spec fn is_last_old(lines: [Line], i: Int) -> Bool {
  require 0 <= i < lines.size

  lines[i].change is not :added(_) and every j in i + 1..lines.size { lines[j].change is :added(_) }
}

spec fn is_last_new(lines: [Line], i: Int) -> Bool {
  require 0 <= i < lines.size

  lines[i].change is not :removed(_)
    and every j in i + 1..lines.size { lines[j].change is :removed(_) }
}

// In each version, a line's number is the start plus the count of that version's lines above it.
spec fn are_numbered(lines: [Line], old_start: Int, new_start: Int) -> Bool {
  every i, line in lines {
    (if line.old_number() is some(number) { number == old_start + old_count(lines[..i]) })
      and (if line.new_number() is some(number) { number == new_start + new_count(lines[..i]) })
  }
}

// A line's numbers lie in its hunk's ranges.
pub proof fn line_is_in_ranges(hunk: Hunk, i: Size) {
  require i < hunk.lines.size

  claim if hunk.lines[i].old_number() is some(number) {
    1 <= hunk.old_range.first() <= number < hunk.old_range.end()
  }

  claim if hunk.lines[i].new_number() is some(number) {
    1 <= hunk.new_range.first() <= number < hunk.new_range.end()
  }
}
