// Has the diff library write patches between generated files, and compares what's read from them
// with the files themselves.

import diff
import unidiff { File }

// With a mark in front, most of these look like some part of a patch.
table Content     | line: Str {
  word            | "a"
  empty           | ""
  old_label       | "-- a/x"
  new_label       | "++ b/x"
  hunk_header     | "@@ -1 +1 @@"
  git_header      | "diff --git a/x b/x"
  no_newline      | "\\ No newline at end of file"
  carriage_return | "a\r"
}

type Context = Int where 0 <= it <= 3

// One step from the old file to the new one.
type Step = keep(Content) | remove(Content) | add(Content) | keep_several

data Sample { steps: List<Step>, trims_before: Bool, trims_after: Bool, context: Context }

fn Sample.versions(self) -> (Text, Text) {
  var before = "", after = ""
  for i, step in @steps {
    match step {
      :keep(content) => {
        before.add("{content.line}\n")
        after.add("{content.line}\n")
      }
      :remove(content) => before.add("{content.line}\n")
      :add(content) => after.add("{content.line}\n")
      :keep_several => {
        before.add("line {i}\n".repeat(7))
        after.add("line {i}\n".repeat(7))
      }
    }
  }

  if @trims_before { _ = before.pop() }
  if @trims_after { _ = after.pop() }
  (before, after)
}

// The sample as one file of a patch, or nothing if its versions are the same.
fn Sample.patch(self) -> List<u8> {
  (before, after) = @versions()
  if before == after { return [] }
  concat(["--- a/x\n+++ b/x\n", diff.unified(before, after, @context)])
}

fn expect_true_lines(file: File, before: Str, after: Str) {
  old_lines = before.bytes.split_inclusive('\n')
  new_lines = after.bytes.split_inclusive('\n')
  for hunk in file.hunks {
    for line in hunk.lines {
      whole = concat([line.text, if line.has_newline { "\n" } else { "" }])
      if line.old_number() is some(number) { expect old_lines[number - 1] == whole }
      if line.new_number() is some(number) { expect new_lines[number - 1] == whole }
    }
  }

  // No change was missed.
  expect untouched(old_lines, file.removed_lines()) == untouched(new_lines, file.added_lines())
}

fn untouched(lines: [[u8]], touched: [Int]) -> List<u8> {
  var rest = List<u8>()
  for i, line in lines {
    if not touched.has(i + 1) { rest.extend(line) }
  }

  rest
}

test "every line has the text and number that it has in the files" (
  samples: List<Sample>,
  prose: Bool,
) {
  changed = samples.filter(sample => not sample.patch().is_empty())
  commentary = if prose { "And now:\n--- a quote\n+ a point\n\n" } else { "" }
  text = changed.flat_map(sample => concat([commentary, sample.patch()]))
  patch = unidiff.parse(text)
  expect patch.print() == text
  expect patch.files.size == changed.size
  for i, file in patch.files {
    (before, after) = changed[i].versions()
    expect file.commentary == commentary
    expect_true_lines(file, before, after)
  }
}

test "a patch that loses or gains a hunk's line is refused" (
  sample: Sample,
  pick: u16,
  gains: Bool,
) {
  text = sample.patch()
  var lines = text.split_inclusive('\n')
  candidates = List.filled_by(lines.size, i => i).filter(i => i >= 2 and " +-".has(lines[i][0]))
  if candidates.is_empty() { return }
  at = candidates[Int(pick) % candidates.size]
  if gains { lines.insert(at, lines[at]) } else { _ = lines.remove(at) }
  expect unidiff.parse(concat(lines)) fails _
}
