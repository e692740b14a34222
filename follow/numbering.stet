// Where one file's hunks take each of its lines.

import ../reader/files { File }
import ../reader/hunks { Hunk, Line, line_is_in_ranges, new_count, old_count }
import ../reader/ranges { Range }

// Forward is from a file's old version to its new one.
pub type Direction = forward | back

pub table Direction.reversed(self) -> Direction {
  :forward => :back
  :back    => :forward
}

pub type Outcome = kept(number: Int) | gone | unknown

// A file, with what's needed to look a line up without reading through a hunk.
pub type Numbering {
  pub readonly file: read File,
  // For each hunk, the new numbers of its old lines, and the old numbers of its new ones.
  new_numbers: List<List<Int?>>,
  old_numbers: List<List<Int?>>,
  // Whether the last hunk has a line with no newline.
  has_end: Bool,
}
  claim @new_numbers.size == @file.hunks.size and @old_numbers.size == @file.hunks.size
  claim every at, hunk in @file.hunks { are_counterparts(@new_numbers[at], hunk, :forward) }
  claim every at, hunk in @file.hunks { are_counterparts(@old_numbers[at], hunk, :back) }
  claim @has_end == shows_end(@file.hunks)

pub fn Numbering.new(file: File) -> Numbering {
  claim identical(result.file, file)

  Numbering {
    file,
    new_numbers: file.hunks.map(hunk => counterparts(hunk, :forward)),
    old_numbers: file.hunks.map(hunk => counterparts(hunk, :back)),
    has_end: file.hunks.last() is some(last) and last.lines.any(line => not line.has_newline),
  }
}

// For each line that the hunk has on the near side, its number on the far side.
fn counterparts(hunk: Hunk, direction: Direction) -> List<Int?> {
  claim are_counterparts(result, hunk, direction)

  spec first = near_range(hunk, direction).first()
  var numbers = List<Int?>()
  for at, line in hunk.lines {
    invariant numbers.size
      == if direction == :forward {
        old_count(hunk.lines[..at])
      } else {
        new_count(hunk.lines[..at])
      }

    invariant lists_lines(numbers, hunk.lines[..at], first, direction)

    if near_number(line, direction) is not none { numbers.push(far_number(line, direction)) }
  }

  numbers
}

pub fn Numbering.follow(self, direction: Direction, number: Int) -> Outcome {
  require number >= 1
  claim (result is :gone) == drops(@file, direction, number)
  claim if result is :kept(far) { far >= 1 and carries(@file, direction, number, far) }
  claim every far: Int {
    if carries(@file, direction, number, far) { result == :kept(far) }
  }

  claim never panics
  claim terminates

  if loses_every_line(@file, direction) { return :gone }
  if @file.is_binary { return :unknown }

  // The line is in this hunk, or in the stretch above it.
  hunks = @file.hunks
  at = hunks.partition_point(hunk => near_range(hunk, direction).end() <= number)
  proof if at == hunks.size or number < near_range(hunks[at], direction).first() {
    stretch_decides(@file, direction, at, number)
  }

  near_top = stretch_top(hunks, at, direction)
  far_top = stretch_top(hunks, at, direction.reversed())
  if at == hunks.size {
    if @has_end { return :unknown }
    return :kept(far_top.checked_add(number - near_top) else return :unknown)
  }

  near_first = near_range(hunks[at], direction).first()
  far_first = near_range(hunks[at], direction.reversed()).first()
  if number >= near_first {
    numbers = if direction == :forward { @new_numbers[at] } else { @old_numbers[at] }
    proof hunk_decides(@file, direction, at, numbers, number)
    return :kept(numbers[number - near_first] else return :gone)
  }

  // If the stretch has two lengths, hunks were left out of it.
  if near_first - near_top != far_first - far_top { return :unknown }
  :kept(far_top + (number - near_top))
}

fn loses_every_line(file: File, direction: Direction) -> Bool {
  match direction {
    :forward => file.change is :deleted(_)
    :back => file.change is :created(_)
  }
}

// The first number after the hunks that come before this position, on the near side.
fn stretch_top(hunks: [Hunk], at: Size, direction: Direction) -> Int {
  require at <= hunks.size

  if at == 0 { 1 } else { near_range(hunks[at - 1], direction).end() }
}

// The near side is the version that a line is followed from, and the far side is the other.

fn near_range(hunk: Hunk, direction: Direction) -> Range {
  if direction == :forward { hunk.old_range } else { hunk.new_range }
}

fn near_number(line: Line, direction: Direction) -> Int? {
  if direction == :forward { line.old_number() } else { line.new_number() }
}

fn far_number(line: Line, direction: Direction) -> Int? { near_number(line, direction.reversed()) }

// The claims above are written in terms of these definitions.

// Whether the file removes this line or, going back, adds it.
pub spec fn drops(file: File, direction: Direction, number: Int) -> Bool {
  match direction {
    :forward => file.change is :deleted(_) or (not file.is_binary and removes(file.hunks, number))
    :back => file.change is :created(_) or (not file.is_binary and adds(file.hunks, number))
  }
}

pub spec fn removes(hunks: [Hunk], number: Int) -> Bool {
  any hunk in hunks {
    any line in hunk.lines { line.change is :removed(found) and found == number }
  }
}

pub spec fn adds(hunks: [Hunk], number: Int) -> Bool {
  any hunk in hunks {
    any line in hunk.lines { line.change is :added(found) and found == number }
  }
}

// Whether the file takes the line with the near number to the far one.
pub spec fn carries(file: File, direction: Direction, near: Int, far: Int) -> Bool {
  not file.is_binary and match direction {
    :forward => file.change is not :deleted(_) and are_one_line(file.hunks, near, far)
    :back => file.change is not :created(_) and are_one_line(file.hunks, far, near)
  }
}

spec fn are_one_line(hunks: [Hunk], old_number: Int, new_number: Int) -> Bool {
  (any hunk in hunks {
    any line in hunk.lines {
      line.change is :kept(a, b) and a == old_number and b == new_number
    }
  }) or any at in 0..hunks.size + 1 { match_in_stretch(hunks, at, old_number, new_number) }
}

// The stretch is the one above this hunk, or below the last.
spec fn match_in_stretch(hunks: [Hunk], at: Int, old_number: Int, new_number: Int) -> Bool {
  require 0 <= at <= hunks.size

  (old_top, new_top) = if at == 0 {
    (1, 1)
  } else {
    (hunks[at - 1].old_range.end(), hunks[at - 1].new_range.end())
  }

  old_number >= old_top
    and old_number - old_top == new_number - new_top
    and if at == hunks.size {
      not shows_end(hunks)
    } else {
      old_number < hunks[at].old_range.first()
        and hunks[at].old_range.first() - old_top == hunks[at].new_range.first() - new_top
    }
}

spec fn shows_end(hunks: [Hunk]) -> Bool {
  hunks.size > 0 and any line in hunks[hunks.size - 1].lines { not line.has_newline }
}

spec fn are_counterparts(numbers: [Int?], hunk: Hunk, direction: Direction) -> Bool {
  numbers.size == near_range(hunk, direction).count
    and lists_lines(numbers, hunk.lines, near_range(hunk, direction).first(), direction)
}

// Each line on the near side has its entry, counting from first, and each entry has its line.
spec fn lists_lines(numbers: [Int?], lines: [Line], first: Int, direction: Direction) -> Bool {
  (every line in lines {
    if near_number(line, direction) is some(near) {
      0 <= near - first < numbers.size and numbers[near - first] == far_number(line, direction)
    }
  })
    and every at in 0..numbers.size {
      any line in lines {
        near_number(line, direction) is some(near) and near == first + at
      }
    }
}

// Only the hunk that a number is in has a say in where its line goes.
proof fn hunk_decides(file: File, direction: Direction, at: Size, numbers: [Int?], number: Int) {
  require at < file.hunks.size and are_counterparts(numbers, file.hunks[at], direction)
  require not file.is_binary and not loses_every_line(file, direction)

  spec range = near_range(file.hunks[at], direction)

  require range.first() <= number < range.end()

  spec entry = numbers[number - range.first()]
  claim drops(file, direction, number) == (entry is none)
  claim if entry is some(far) { far >= 1 and carries(file, direction, number, far) }
  claim every far: Int {
    if carries(file, direction, number, far) { entry == far }
  }

  lines_are_in_ranges(file)
  lines = file.hunks[at].lines
  prove any line in lines { near_number(line, direction) == number }
  if lines.find_where(line => near_number(line, direction) == number) is some(found) {
    prove entry == far_number(lines[found], direction)
    line_is_in_ranges(file.hunks[at], found)
  }

  prove every i, hunk in file.hunks {
    every line in hunk.lines {
      if near_number(line, direction) == number { i == at and entry == far_number(line, direction) }
    }
  }
}

// Nor has any hunk or any other stretch a say in a stretch's lines.
proof fn stretch_decides(file: File, direction: Direction, at: Size, number: Int) {
  require at <= file.hunks.size and stretch_top(file.hunks, at, direction) <= number
  require at == file.hunks.size or number < near_range(file.hunks[at], direction).first()
  require not file.is_binary and not loses_every_line(file, direction)

  claim not drops(file, direction, number)
  claim every far: Int {
    carries(file, direction, number, far) == match direction {
      :forward => match_in_stretch(file.hunks, at, number, far)
      :back => match_in_stretch(file.hunks, at, far, number)
    }
  }

  lines_are_in_ranges(file)
}

proof fn lines_are_in_ranges(file: File) {
  claim every hunk in file.hunks {
    every line in hunk.lines {
      (if line.old_number() is some(number) {
        hunk.old_range.first() <= number < hunk.old_range.end()
      })
        and (if line.new_number() is some(number) {
          hunk.new_range.first() <= number < hunk.new_range.end()
        })
    }
  }
}
