// Compares `parse` with a plain reader that follows NOTES.md. The claims say little about which
// texts are refused, or where and why, and this checks that. The plain reader is told what kind
// each line is, so it shares no code with the real one.

import unidiff { Error, LineChange, Problem }

table Fixed  | text: Str {
  prose      | "Hello"
  empty      | ""
  kept       | " a"
  removed    | "-a"
  added      | "+a"
  signature  | "-- "
  no_newline | "\\ No newline at end of file"
  old_name   | "--- x"
  new_name   | "+++ x"
  old_null   | "--- /dev/null"
  new_null   | "+++ /dev/null"
  git        | "diff --git a/x b/x"
  nul_git    | "Hi\u{0}diff --git a/x b/x"
  added_git  | "+a\u{0}diff --git a/x b/x"
  mode       | "old mode 100644"
  new_file   | "new file mode 100644"
  remerge    | "remerge CONFLICT"
  bad_header | "@@ ... @@"
  combined   | "@@@ -1 -1 +1 @@@"
  colored    | "\u{1b}[36m@@ -1 +1 @@"
}

// One version's part of a hunk.
data Span { above: Int, count: Int }

fn Span.text(self) -> Text { "{if @count == 0 { @above } else { @above + 1 }},{@count}" }

fn Span.is_over_by(self, other: Span) -> Bool { @above + @count <= other.above }

type Token = line(Fixed) | header(Span, Span)

fn Token.text(self) -> Text {
  match self {
    :line(fixed) => fixed.text
    :header(before, after) => "@@ -{before.text()} +{after.text()} @@"
  }
}

data SeenLine { change: LineChange, has_newline: Bool }
data SeenHunk { before: Span, after: Span, lines: List<SeenLine> }

// prose_size counts the lines of commentary above the file.
data SeenFile { prose_size: Int, is_created: Bool, is_deleted: Bool, hunks: List<SeenHunk> = [] }

type Verdict = accepted(List<SeenFile>) | refused(Error)

type Model { tokens: List<Token>, at: Int = 0 }

// Whether the line that's this far ahead is of one of these kinds.
fn Model.sees(self, ahead: Int, kinds: [Fixed]) -> Bool {
  @tokens.get(@at + ahead) is some(:line(fixed)) and kinds.has(fixed)
}

fn Model.sees_start(self, ahead: Int, starts: [Str]) -> Bool {
  @tokens.get(@at + ahead) is some(token) and starts.any(start => token.text().starts_with(start))
}

fn Model.sees_end(self, ahead: Int) -> Bool { @at + ahead >= @tokens.size }

fn Model.sees_names(self, ahead: Int) -> Bool {
  @sees(ahead, [:old_name, :old_null]) and @sees(ahead + 1, [:new_name, :new_null])
}

fn Model.sees_git_rest(self, ahead: Int) -> Bool {
  @sees(ahead, [:mode, :new_file, :remerge]) or @sees_names(ahead)
}

fn Model.sees_file(self, ahead: Int) -> Bool {
  if @sees(ahead, [:git]) { return @sees_git_rest(ahead + 1) }
  @sees_names(ahead) and (@sees_start(ahead + 2, ["@@"]) or @sees_end(ahead + 2))
}

fn Model.empty_lines(self) -> Int {
  var count = 0
  while @sees(count, [:empty]) { count += 1 }
  count
}

fn error_at(index: Int, problem: Problem) -> Error { Error { line_number: index + 1, problem } }

fn Model.read_files(edit self) -> List<SeenFile> {
  var files = List<SeenFile>(), prose_size = 0
  while not @sees_end(0) {
    if @sees_file(0) or (@sees(0, [:nul_git, :added_git]) and @sees_git_rest(1)) {
      files.push(@read_file(prose_size))
      prose_size = 0
      continue
    }

    if @sees_start(0, ["@@ -"]) { fail error_at(@at, :hunk_without_file) }
    if @sees(0, [:combined]) { fail error_at(@at, :combined_diff) }
    if @sees(0, [:colored]) { fail error_at(@at, :colored_diff) }
    prose_size += 1
    @at += 1
  }

  files
}

fn Model.read_file(edit self, prose_size: Int) -> SeenFile {
  start = @at
  is_git = @sees(0, [:git, :nul_git, :added_git])
  var says_new_file = false
  if is_git {
    @at += 1
    while @sees(0, [:mode, :new_file, :remerge]) {
      if @sees(0, [:new_file]) { says_new_file = true }
      @at += 1
    }

    if not @sees_names(0) {
      return SeenFile { prose_size, is_created: says_new_file, is_deleted: false }
    }
  }

  var file = SeenFile {
    prose_size,
    is_created: says_new_file or @sees(0, [:old_null]),
    is_deleted: @sees(1, [:new_null]),
  }

  if file.is_created and file.is_deleted { fail error_at(start, :conflicting_header) }
  @at += 2
  while file.hunks.is_empty() or @sees_start(@empty_lines(), ["@@"]) {
    @at += @empty_lines()
    header = @at
    hunk = @read_hunk()
    if misfit(file, hunk, may_be_in_part: is_git and not says_new_file) is some(problem) {
      fail error_at(header, problem)
    }

    file.hunks.push(hunk)
  }

  if @sees(0, [:no_newline]) { fail error_at(@at, :misplaced_no_newline) }
  marks = [" ", "-", "+"]
  is_signed =
    @sees(0, [:signature]) and not (@sees_end(1) or @sees_start(1, marks) or @sees_file(1))
  if @sees_start(0, marks) and not @sees_file(0) and not is_signed {
    fail error_at(@at, :too_many_lines)
  }

  file
}

fn Model.read_hunk(edit self) -> SeenHunk {
  header = @at
  if @sees(0, [:combined]) { fail error_at(header, :combined_diff) }
  if @sees(0, [:colored]) { fail error_at(header, :colored_diff) }
  some(:header(before, after)) = @tokens.get(header) else fail error_at(header, :bad_hunk_header)
  @at += 1
  var lines = List<SeenLine>(), old_left = before.count, new_left = after.count
  while old_left > 0 or new_left > 0 {
    if @sees(0, [:no_newline]) { fail error_at(@at, :misplaced_no_newline) }
    is_old = @sees(0, [:empty]) or @sees_start(0, [" ", "-"])
    is_new = @sees(0, [:empty]) or @sees_start(0, [" ", "+"])
    if not is_old and not is_new { fail error_at(header, :too_few_lines(old_left, new_left)) }
    old_left -= Int(is_old)
    new_left -= Int(is_new)
    if old_left < 0 or new_left < 0 { fail error_at(@at, :too_many_lines) }

    has_newline = not @sees(1, [:no_newline])
    all_go_on = (not is_old or old_left > 0) and (not is_new or new_left > 0)
    if not has_newline and all_go_on { fail error_at(@at, :misplaced_no_newline) }

    old_number = before.above + before.count - old_left
    new_number = after.above + after.count - new_left
    change: LineChange = match (is_old, is_new) {
      (true, true) => :kept(old_number, new_number)
      (true, false) => :removed(old_number)
      (false, _) => :added(new_number)
    }

    lines.push(SeenLine { change, has_newline })
    @at += if has_newline { 1 } else { 2 }
  }

  SeenHunk { before, after, lines }
}

// Why the hunk can't be the file's next.
fn misfit(file: SeenFile, hunk: SeenHunk, may_be_in_part: Bool) -> Problem? {
  if (file.is_created and hunk.before.count > 0) or (file.is_deleted and hunk.after.count > 0) {
    return :lines_in_absent_file
  }

  if file.hunks.last() is some(last) {
    pairs = [(last.before, hunk.before), (last.after, hunk.after)]
    if pairs.any(((a, b)) => not a.is_over_by(b) and not b.is_over_by(a)) {
      return :overlapping_hunks
    }

    if pairs.any(((a, b)) => not a.is_over_by(b)) { return :hunks_out_of_order }
    if last.lines.any(line => not line.has_newline) { return :hunk_after_end_of_file }
  }

  given = file.hunks.sum(earlier => earlier.lines.size)
  if file.is_created and not may_be_in_part and hunk.after.above != given {
    return :gap_in_whole_file
  }

  if file.is_deleted and hunk.before.above != given { return :gap_in_whole_file }
  none
}

fn expected(tokens: [Token]) -> Verdict {
  var model = Model { tokens }
  :accepted(model.read_files() catch e { return :refused(e) })
}

fn span_of(range: unidiff.Range) -> Span { Span { above: range.first() - 1, count: range.count } }

fn actual(text: Str) -> Verdict {
  patch = unidiff.parse(text) catch e { return :refused(e) }
  :accepted(patch.files.map(file => SeenFile {
    prose_size: file.commentary.count(byte => byte == '\n'),
    is_created: file.change is :created(_),
    is_deleted: file.change is :deleted(_),
    hunks: file.hunks.map(hunk => SeenHunk {
      before: span_of(hunk.old_range),
      after: span_of(hunk.new_range),
      lines: hunk.lines.map(line => SeenLine {
        change: line.change,
        has_newline: line.has_newline,
      }),
    }),
  }))
}

// Line endings make no difference. If the last is left off, the text ends on that line.
fn expect_agreement(tokens: [Token]) {
  var verdict = expected(tokens)
  text = tokens.map(token => "{token.text()}\n").join("")
  expect (text, actual(text)) == (text, verdict)
  expect (text, actual(text.replace("\n", "\r\n"))) == (text, verdict)
  if tokens.last() == Token.line(:empty) { return }
  if edit verdict is :refused(error) { error.line_number = min(error.line_number, tokens.size) }
  expect (text, actual(text.trim_suffix("\n"))) == (text, verdict)
}

fn header(old_above: Int, old_count: Int, new_above: Int, new_count: Int) -> Token {
  :header(Span { above: old_above, count: old_count }, Span { above: new_above, count: new_count })
}

fn lines(kinds: [Fixed]) -> List<Token> { kinds.map(kind => Token.line(kind)) }

fn alphabet() -> List<Token> {
  lines(Fixed.all)
    + [header(0, 1, 0, 1), header(1, 1, 1, 1), header(0, 0, 1, 1), header(1, 1, 0, 0)]
}

test "any three lines are read as the rules say, wherever they come" {
  set_time_limit(120s)
  names = lines([:old_name, :new_name])
  opening = each(
    List<Token>(),
    lines([:git, :mode]),
    names,
    names + [header(0, 1, 0, 2)],
    names + [header(0, 1, 0, 1)] + lines([:removed, :added]),
    lines([:old_null, :new_name]) + [header(0, 0, 0, 1)] + lines([:added]),
    lines([:old_name, :new_null]) + [header(0, 1, 0, 0)] + lines([:removed]),
  )

  tokens = alphabet()
  for first in tokens {
    expect_agreement(opening + [first])
    for second in tokens {
      expect_agreement(opening + [first, second])
      for third in tokens { expect_agreement(opening + [first, second, third]) }
    }
  }
}

test "any two small hunks are read as the rules say, in each kind of file" {
  set_time_limit(120s)
  names = each(
    lines([:old_name, :new_name]),
    lines([:old_null, :new_name]),
    lines([:old_name, :new_null]),
    lines([:git, :old_null, :new_name]),
    lines([:git, :mode, :old_null, :new_name]),
    lines([:git, :new_file, :old_null, :new_name]),
    lines([:git, :new_file, :mode, :old_name, :new_name]),
    lines([:git, :old_name, :new_null]),
  )
  var hunks = List<List<Token>>()
  for old_above in 0..3 {
    for new_above in 0..3 {
      for old_count in 0..3 {
        for new_count in 0..3 {
          body = List.filled(old_count, Fixed.removed) + List.filled(new_count, Fixed.added)
          hunks.push([header(old_above, old_count, new_above, new_count)] + lines(body))
        }
      }
    }
  }

  for first in hunks {
    for second in hunks { expect_agreement(names + first + second) }
  }
}

type Damage = lose(u8) | gain(u8, u8)
type Damages = List<Damage> where it.size <= 3

test "a damaged patch is read as the rules say" (damages: Damages) {
  var tokens = lines([:prose, :git, :mode, :git, :old_name, :new_name])
    + [header(0, 3, 0, 3)]
    + lines([:kept, :old_name, :new_name, :empty, :empty])
    + [header(5, 1, 5, 1)]
    + lines([:signature, :no_newline, :added, :old_null, :new_name])
    + [header(0, 0, 0, 2)]
    + lines([:added, :added, :no_newline, :signature, :prose])
  expect expected(tokens) is :accepted([_, _, _])

  choices = alphabet()
  for damage in damages {
    match damage {
      :lose(at) => _ = tokens.remove(Int(at) % tokens.size)
      :gain(at, pick) => tokens.insert(Int(at) % tokens.size, choices[Int(pick) % choices.size])
    }
  }

  expect_agreement(tokens)
}
