// Where one file's hunks take each of its lines.

import /reader/files { File }
import /reader/hunks { Hunk, Line }
import /reader/ranges { Range }

// Forward is from a file's old version to its new one.
pub type Direction = forward | back

pub table Direction.reversed(self) -> Direction {
  :forward => :back
  :back    => :forward
}

pub type Outcome = kept(number: Int) | gone | unknown

// A file, with what's needed to look a line up without reading through a hunk.
pub type Numbering {
  pub readonly file: read File,
  // For each hunk, the new numbers of its old lines, and the old numbers of its new ones.
  new_numbers: List<List<Int?>>,
  old_numbers: List<List<Int?>>,
  // Whether the last hunk has a line with no newline.
  has_end: Bool,
}

pub fn Numbering.new(file: File) -> Numbering {
  Numbering {
    file,
    new_numbers: file.hunks.map(hunk => counterparts(hunk, :forward)),
    old_numbers: file.hunks.map(hunk => counterparts(hunk, :back)),
    has_end: file.hunks.last() is some(last) and last.lines.any(line => not line.has_newline),
  }
}

// For each line that the hunk has on the near side, its number on the far side.
fn counterparts(hunk: Hunk, direction: Direction) -> List<Int?> {
  var numbers = List<Int?>()
  for line in hunk.lines {
    if near_number(line, direction) is not none { numbers.push(far_number(line, direction)) }
  }

  numbers
}

pub fn Numbering.follow(self, direction: Direction, number: Int) -> Outcome {
  require number >= 1

  if loses_every_line(@file, direction) { return :gone }
  if @file.is_binary { return :unknown }

  // The line is in this hunk, or in the stretch above it.
  hunks = @file.hunks
  at = hunks.partition_point(hunk => near_range(hunk, direction).end() <= number)
  near_top = stretch_top(hunks, at, direction)
  far_top = stretch_top(hunks, at, direction.reversed())
  if at == hunks.size {
    if @has_end { return :unknown }
    return :kept(far_top.checked_add(number - near_top) else return :unknown)
  }

  near_first = near_range(hunks[at], direction).first()
  far_first = near_range(hunks[at], direction.reversed()).first()
  if number >= near_first {
    numbers = if direction == :forward { @new_numbers[at] } else { @old_numbers[at] }
    return :kept(numbers[number - near_first] else return :gone)
  }

  // If the stretch has two lengths, hunks were left out of it.
  if near_first - near_top != far_first - far_top { return :unknown }
  :kept(far_top + (number - near_top))
}

fn loses_every_line(file: File, direction: Direction) -> Bool {
  match direction {
    :forward => file.change is :deleted(_)
    :back => file.change is :created(_)
  }
}

// The first number after the hunks that come before this position, on the near side.
fn stretch_top(hunks: [Hunk], at: Size, direction: Direction) -> Int {
  require at <= hunks.size

  if at == 0 { 1 } else { near_range(hunks[at - 1], direction).end() }
}

// The near side is the version that a line is followed from, and the far side is the other.

fn near_range(hunk: Hunk, direction: Direction) -> Range {
  if direction == :forward { hunk.old_range } else { hunk.new_range }
}

fn near_number(line: Line, direction: Direction) -> Int? {
  if direction == :forward { line.old_number() } else { line.new_number() }
}

fn far_number(line: Line, direction: Direction) -> Int? { near_number(line, direction.reversed()) }
