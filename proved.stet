// Laws about what a caller sees. This file is only here for its proofs.

import ./reader/hunks { line_is_in_ranges }
import ./unidiff { File, Line }

// No line is reported twice: all through a file, the numbers of each version only rise.
pub proof fn numbers_rise(file: File, hunk: Size, line: Size, later_hunk: Size, later_line: Size) {
  require hunk < file.hunks.size and line < file.hunks[hunk].lines.size
  require later_hunk < file.hunks.size and later_line < file.hunks[later_hunk].lines.size
  require hunk < later_hunk or (hunk == later_hunk and line < later_line)

  claim is_above(file.hunks[hunk].lines[line], file.hunks[later_hunk].lines[later_line])

  line_is_in_ranges(file.hunks[hunk], line)
  line_is_in_ranges(file.hunks[later_hunk], later_line)
}

spec fn is_above(line: Line, later: Line) -> Bool {
  (if line.old_number() is some(a) and later.old_number() is some(b) { 1 <= a < b })
    and (if line.new_number() is some(a) and later.new_number() is some(b) { 1 <= a < b })
}
