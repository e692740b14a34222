// Laws about what a caller sees. This file is only here for its proofs.

import ./follow/line_map {
  after_steps, dropped_folders, file_decides, last_steps_are_undone, patch_files,
  steps_are_taken_in_turn, steps_in_order,
}
import ./follow/numbering { Direction, adds, removes }
import ./follow/paths { FolderCount, without_folders }
import ./reader/files { added_number, allows_part, removed_number }
import ./reader/hunks { line_is_in_ranges, new_count, old_count }
import ./unidiff { File, Hunk, Line, LineMap }

// No line is reported twice: all through a file, the numbers of each version only rise.
pub proof fn numbers_rise(file: File, hunk: Size, line: Size, later_hunk: Size, later_line: Size) {
  require hunk < file.hunks.size and line < file.hunks[hunk].lines.size
  require later_hunk < file.hunks.size and later_line < file.hunks[later_hunk].lines.size
  require hunk < later_hunk or (hunk == later_hunk and line < later_line)

  claim is_above(file.hunks[hunk].lines[line], file.hunks[later_hunk].lines[later_line])

  // This case split keeps the search short.
  if hunk < later_hunk {
    prove file.hunks[hunk].old_range.end() <= file.hunks[later_hunk].old_range.first()
    prove file.hunks[hunk].new_range.end() <= file.hunks[later_hunk].new_range.first()
  } else {
    numbers_rise_in_hunk(file.hunks[hunk], line, later_line)
  }
}

proof fn numbers_rise_in_hunk(hunk: Hunk, line: Size, later_line: Size) {
  require line < later_line < hunk.lines.size

  claim is_above(hunk.lines[line], hunk.lines[later_line])
}

spec fn is_above(line: Line, later: Line) -> Bool {
  (if line.old_number() is some(a) and later.old_number() is some(b) { 1 <= a < b })
    and (if line.new_number() is some(a) and later.new_number() is some(b) { 1 <= a < b })
}

// A file that's created or deleted is all in the patch, so a line's number is its place there. The
// one exception is a created file whose header is from git and has no "new file mode" line.
pub proof fn whole_files_count_from_one(file: File, hunk: Size, line: Size) {
  require hunk < file.hunks.size and line < file.hunks[hunk].lines.size

  spec place = file.hunks[..hunk].sum(above => above.lines.size) + line + 1
  spec change = file.hunks[hunk].lines[line].change
  claim if file.change is :created(_) {
    change is :added(number) and (number == place or allows_part(file.header))
  }

  claim if file.change is :deleted(_) { change is :removed(number) and number == place }

  whole_hunks_count_from_one(file, hunk)
}

proof fn whole_hunks_count_from_one(file: File, hunk: Size) {
  require hunk < file.hunks.size

  spec place = file.hunks[..hunk].sum(above => above.lines.size) + 1
  claim if file.change is :created(_) and not allows_part(file.header) {
    file.hunks[hunk].new_range.first() == place
  }

  claim if file.change is :deleted(_) { file.hunks[hunk].old_range.first() == place }

  if hunk > 0 { whole_hunks_count_from_one(file, hunk - 1) }
}

// A coverage reporter is told of no line twice, and can search the lists.
pub proof fn listed_lines_rise(file: File) {
  claim rises(file.added_lines()) and rises(file.removed_lines())

  first_hunks_rise(file, file.hunks.size)
}

proof fn first_hunks_rise(file: File, size: Size) {
  require size <= file.hunks.size

  spec added = file.hunks[..size].flat_map(hunk => hunk.lines.filter_map(added_number))
  spec removed = file.hunks[..size].flat_map(hunk => hunk.lines.filter_map(removed_number))
  claim rises(added)
    and every number in added { size > 0 and number < file.hunks[size - 1].new_range.end() }
  claim rises(removed)
    and every number in removed { size > 0 and number < file.hunks[size - 1].old_range.end() }

  if size > 0 {
    last = file.hunks[size - 1]
    first_hunks_rise(file, size - 1)
    first_lines_rise(last, last.lines.size)
  }
}

proof fn first_lines_rise(hunk: Hunk, size: Size) {
  require size <= hunk.lines.size

  spec lines = hunk.lines[..size]
  claim rises(lines.filter_map(added_number)) and every number in lines.filter_map(added_number) {
    0 <= number - hunk.new_range.first() < new_count(lines)
  }

  claim rises(lines.filter_map(removed_number))
    and every number in lines.filter_map(removed_number) {
      0 <= number - hunk.old_range.first() < old_count(lines)
    }

  if size > 0 {
    first_lines_rise(hunk, size - 1)
    line_is_in_ranges(hunk, size - 1)
  }
}

spec fn rises(numbers: [Int]) -> Bool {
  every j, later in numbers {
    later >= 1 and every i in 0..j { numbers[i] < later }
  }
}

// A line that's followed forward to a place comes back from there to where it began.
pub proof fn lines_come_back(lines: LineMap, path: [u8], number: Int) {
  claim if lines.forward(path, number) is :place(new_path, new_number) {
    lines.back(new_path, new_number) == :place(path, number)
  }

  if number >= 1 { last_steps_are_undone(lines, 0, :place(path, number)) }
}

// So two comments never end up on one line.
pub proof fn no_place_is_shared(
  lines: LineMap,
  path: [u8],
  number: Int,
  other_path: [u8],
  other_number: Int,
) {
  require lines.forward(path, number) is :place(_, _)
  require lines.forward(path, number) == lines.forward(other_path, other_number)

  claim path == other_path and number == other_number

  lines_come_back(lines, path, number)
  lines_come_back(lines, other_path, other_number)
}

// If the steps before this position bring a line to a file that removes it or, going back, adds it,
// the line is given no place.
pub proof fn lost_lines_have_no_place(
  lines: LineMap,
  direction: Direction,
  path: [u8],
  number: Int,
  position: Size,
  file: Size,
) {
  spec steps = steps_in_order(lines, direction)

  require position < steps.size and steps[position].first <= file < steps[position].end
  require file < patch_files(lines).size

  spec halfway = after_steps(lines, steps[..position], 0, direction, :place(path, number))

  require halfway is :place(near_path, near_number)
    and loses(patch_files(lines)[file], dropped_folders(lines), direction, near_path, near_number)

  spec answer = if direction == :forward {
    lines.forward(path, number)
  } else {
    lines.back(path, number)
  }

  claim answer is not :place(_, _)

  steps_are_taken_in_turn(lines, steps, 0, position, direction, :place(path, number))
  if halfway is :place(near_path, near_number) and near_number >= 1 {
    file_decides(lines, direction, position, file, near_path, near_number)
  }
}

// What a copy leaves out is still in its source.
spec fn loses(
  file: File,
  folders: FolderCount,
  direction: Direction,
  path: [u8],
  number: Int,
) -> Bool {
  match (direction, file.change) {
    (:forward, :deleted(old_path)) => without_folders(old_path, folders) == path
    (:forward, :modified(old_path, _) | :renamed(old_path, _)) =>
      without_folders(old_path, folders) == path and removes(file.hunks, number)
    (:back, :created(new_path)) => without_folders(new_path, folders) == path
    (:back, :modified(_, new_path) | :renamed(_, new_path) | :copied(_, new_path)) =>
      without_folders(new_path, folders) == path and adds(file.hunks, number)
    else => false
  }
}
