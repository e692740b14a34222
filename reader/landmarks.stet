// Finds lines of a patch by looking at every position of its text, and not by reading it. Nothing
// here is compiled.
//
// A landmark is a hunk's header or a git header in the first column. Claims count those to say that
// the reader misses none, and the lemmas at the end keep the count as a cursor moves. Claims also
// look for git's "new file mode" line this way. hidden.stet has the diffs outside the first column.
//
// A hunk's own lines can't be taken for a landmark, since each is empty or begins with a mark. They
// can be for a plain diff's header, so that isn't counted, but such a file always has a hunk.

import ./cursor { Cursor, line_after }

pub type Landmark = hunk | git_file

pub spec fn count_before(text: [u8], landmark: Landmark, end: Int) -> Int {
  opaque
  range_list(0, end).count(at => is_at(text, landmark, at))
}

spec fn is_at(text: [u8], landmark: Landmark, at: Int) -> Bool {
  is_first_column(text, at) and match landmark {
    :hunk => appears_at(text, "@@ -", at)
    :git_file => begins_git_header(text, at)
  }
}

pub spec fn begins_git_header(text: [u8], at: Int) -> Bool {
  appears_at(text, "diff --git ", at) and continues_git_header(text, line_after(text, at))
}

// Whether the lines from this position on make the "diff --git" line above them more than prose.
// These are all the fields that `git apply` reads or git writes. Neither has all of the other's.
pub spec fn continues_git_header(text: [u8], at: Int) -> Bool {
  opaque

  require 0 <= at <= text.size

  rest = text[at..]
  rest.starts_with("old mode ")
    or rest.starts_with("new mode ")
    or rest.starts_with("new file mode ")
    or rest.starts_with("deleted file mode ")
    or rest.starts_with("rename from ")
    or rest.starts_with("rename to ")
    or rest.starts_with("rename old ")
    or rest.starts_with("rename new ")
    or rest.starts_with("copy from ")
    or rest.starts_with("copy to ")
    or rest.starts_with("index ")
    or rest.starts_with("similarity index ")
    or rest.starts_with("dissimilarity index ")
    or rest.starts_with("remerge ")
    or rest.starts_with("Binary file")
    or rest.starts_with("GIT binary patch")
    or (rest.starts_with("--- ") and text[line_after(text, at)..].starts_with("+++ "))
}

// Whether no line that begins between these positions is git's "new file mode" line.
pub spec fn lacks_new_file_mode(text: [u8], start: Int, end: Int) -> Bool {
  every at in start..end {
    not (begins_line(text, at) and appears_at(text, "new file mode ", at))
  }
}

// A byte order mark at the start of a line takes up no column.
pub spec fn is_first_column(text: [u8], at: Int) -> Bool {
  begins_line(text, at) or follows_byte_order_mark(text, at)
}

spec fn begins_line(text: [u8], at: Int) -> Bool { at == 0 or text.get(at - 1) == '\n' }

spec fn follows_byte_order_mark(text: [u8], at: Int) -> Bool {
  3 <= at <= text.size
    and begins_line(text, at - 3)
    and text[at - 3] == 0xef
    and text[at - 2] == 0xbb
    and text[at - 1] == 0xbf
}

pub spec fn is_between_lines(input: Cursor) -> Bool {
  begins_line(input.text, input.at) or input.at == input.text.size
}

// Whether the cursor has moved on from the earlier one, past just this many of each landmark.
pub spec fn has_passed(input: Cursor, earlier: Cursor, git_files: Int, hunks: Int) -> Bool {
  text = input.text
  input.follows(earlier)
    and count_before(text, :git_file, input.at)
      == count_before(text, :git_file, earlier.at) + git_files
    and count_before(text, :hunk, input.at) == count_before(text, :hunk, earlier.at) + hunks
}

// In a move along one line, only the first position can be a landmark.
pub proof fn pass_line(input: Cursor, earlier: Cursor) {
  spec text = earlier.text
  spec start = earlier.at

  require input.follows(earlier) and (input.at > start or start == text.size)
  require every at in start..input.at - 1 { text[at] != '\n' }
  require every at in start + 1..min(input.at, start + 4) { not follows_byte_order_mark(text, at) }

  claim has_passed(
    input,
    earlier,
    git_files: Int(is_at(text, :git_file, start)),
    hunks: Int(is_at(text, :hunk, start)),
  )

  if input.at > start {
    pass_nothing(text, :git_file, start + 1, input.at)
    pass_nothing(text, :hunk, start + 1, input.at)
  }
}

// Every landmark has a space in it.
pub proof fn pass_without_spaces(input: Cursor, earlier: Cursor) {
  require input.follows(earlier) and is_between_lines(input)
  require every at in earlier.at..input.at { input.text[at] != ' ' }

  claim has_passed(input, earlier, git_files: 0, hunks: 0)

  spec text = input.text

  // A landmark's first space would be on the same line, and so among these bytes.
  prove every at in earlier.at..input.at { not appears_at(text, "diff --git ", at) }

  // So neither count changes.
  pass_nothing(text, :git_file, earlier.at, input.at)
  pass_nothing(text, :hunk, earlier.at, input.at)
}

proof fn pass_nothing(text: [u8], landmark: Landmark, start: Int, end: Int) {
  require 0 <= start <= end and every at in start..end { not is_at(text, landmark, at) }
  decreases end - start

  claim count_before(text, landmark, end) == count_before(text, landmark, start)

  if end > start {
    pass_nothing(text, landmark, start, end - 1)
    pass_position(text, landmark, end - 1)
  }
}

proof fn pass_position(text: [u8], landmark: Landmark, at: Int) {
  require 0 <= at

  claim count_before(text, landmark, at + 1)
    == count_before(text, landmark, at) + Int(is_at(text, landmark, at))
}
