// Laws about what a caller sees. This file is only here for its proofs.

import ./reader/files { added_number, allows_part, removed_number }
import ./reader/hunks { line_is_in_ranges, new_count, old_count }
import ./unidiff { File, Hunk, Line }

// No line is reported twice: all through a file, the numbers of each version only rise.
pub proof fn numbers_rise(file: File, hunk: Size, line: Size, later_hunk: Size, later_line: Size) {
  require hunk < file.hunks.size and line < file.hunks[hunk].lines.size
  require later_hunk < file.hunks.size and later_line < file.hunks[later_hunk].lines.size
  require hunk < later_hunk or (hunk == later_hunk and line < later_line)

  claim is_above(file.hunks[hunk].lines[line], file.hunks[later_hunk].lines[later_line])

  // This case split keeps the search short.
  if hunk < later_hunk {
    prove file.hunks[hunk].old_range.end() <= file.hunks[later_hunk].old_range.first()
    prove file.hunks[hunk].new_range.end() <= file.hunks[later_hunk].new_range.first()
  } else {
    numbers_rise_in_hunk(file.hunks[hunk], line, later_line)
  }
}

proof fn numbers_rise_in_hunk(hunk: Hunk, line: Size, later_line: Size) {
  require line < later_line < hunk.lines.size

  claim is_above(hunk.lines[line], hunk.lines[later_line])
}

spec fn is_above(line: Line, later: Line) -> Bool {
  (if line.old_number() is some(a) and later.old_number() is some(b) { 1 <= a < b })
    and (if line.new_number() is some(a) and later.new_number() is some(b) { 1 <= a < b })
}

// A file that's created or deleted is all in the patch, so a line's number is its place there. The
// one exception is a created file whose header is from git and has no "new file mode" line.
pub proof fn whole_files_count_from_one(file: File, hunk: Size, line: Size) {
  require hunk < file.hunks.size and line < file.hunks[hunk].lines.size

  spec place = file.hunks[..hunk].sum(above => above.lines.size) + line + 1
  spec change = file.hunks[hunk].lines[line].change
  claim if file.change is :created(_) {
    change is :added(number) and (number == place or allows_part(file.header))
  }

  claim if file.change is :deleted(_) { change is :removed(number) and number == place }

  whole_hunks_count_from_one(file, hunk)
}

proof fn whole_hunks_count_from_one(file: File, hunk: Size) {
  require hunk < file.hunks.size

  spec place = file.hunks[..hunk].sum(above => above.lines.size) + 1
  claim if file.change is :created(_) and not allows_part(file.header) {
    file.hunks[hunk].new_range.first() == place
  }

  claim if file.change is :deleted(_) { file.hunks[hunk].old_range.first() == place }

  if hunk > 0 { whole_hunks_count_from_one(file, hunk - 1) }
}

// A coverage reporter is told of no line twice, and can search the lists.
pub proof fn listed_lines_rise(file: File) {
  claim rises(file.added_lines()) and rises(file.removed_lines())

  first_hunks_rise(file, file.hunks.size)
}

proof fn first_hunks_rise(file: File, size: Size) {
  require size <= file.hunks.size

  spec added = file.hunks[..size].flat_map(hunk => hunk.lines.filter_map(added_number))
  spec removed = file.hunks[..size].flat_map(hunk => hunk.lines.filter_map(removed_number))
  claim rises(added)
    and every number in added { size > 0 and number < file.hunks[size - 1].new_range.end() }
  claim rises(removed)
    and every number in removed { size > 0 and number < file.hunks[size - 1].old_range.end() }

  if size > 0 {
    last = file.hunks[size - 1]
    first_hunks_rise(file, size - 1)
    first_lines_rise(last, last.lines.size)
  }
}

proof fn first_lines_rise(hunk: Hunk, size: Size) {
  require size <= hunk.lines.size

  spec lines = hunk.lines[..size]
  claim rises(lines.filter_map(added_number)) and every number in lines.filter_map(added_number) {
    0 <= number - hunk.new_range.first() < new_count(lines)
  }

  claim rises(lines.filter_map(removed_number))
    and every number in lines.filter_map(removed_number) {
      0 <= number - hunk.old_range.first() < old_count(lines)
    }

  if size > 0 {
    first_lines_rise(hunk, size - 1)
    line_is_in_ranges(hunk, size - 1)
  }
}

spec fn rises(numbers: [Int]) -> Bool {
  every j, later in numbers {
    later >= 1 and every i in 0..j { numbers[i] < later }
  }
}
