# unidiff
This Stet package tells a program, such as a review tool or a coverage reporter, which lines a patch
touches. It reads the unified diffs that git and `diff -u` write into files, hunks and numbered lines,
even if they're inside a mail or a commit log. A hunk is one run of kept, added and removed lines under
an `@@` header. The package can also follow a line through a patch, to say where it went or came from.

It's proved that no input crashes the reader, that each hunk has just the lines that its header
declares, and that an accepted patch prints back exactly. Reading file names, and accepting every valid
patch, are only tested. The last two sections have the details.

## Reading a patch
Add the package to your program with `stet add PATH_TO_THIS_FOLDER patches/unidiff`. This program reads
a patch from standard input, and prints the numbers of the lines that it adds to each file:

```stet
import io
import patches/unidiff

fn main() {
  text = io.read_stdin()
  patch = unidiff.parse(text)
  for file in patch.files {
    Console.print("{file.path().utf8_lossy()}: {file.added_lines()}")
  }
}
```

Given demo/sample.patch, it prints:

    café.txt: [1]
    README.txt: []
    schema.sql: [8]

demo/main.stet also prints the text of each changed line. To try it, run these in this folder:

    stet build demo/main.stet -o tmp/demo
    tmp/demo < demo/sample.patch

### What you get
`parse(text)` takes a Str or bytes, and returns a Patch that borrows them. Paths and lines are bytes,
since a patch needn't be UTF-8.

| Type | What it has |
|-|-|
| `Patch` | `files`, the `trailer` of prose after them, `print()` and `line_map()` |
| `File` | `change`, `path()`, `old_path()`, `new_path()`, `hunks`, `added_lines()`, `removed_lines()`, git's `old_mode`, `new_mode` and `is_binary`, its `header` as written, and the `commentary` before it |
| `FileChange` | `:created(path)`, `:deleted(path)`, or `:modified`, `:renamed` or `:copied` with an old and a new path |
| `Hunk` | `old_range` and `new_range`, each with a `start` and a `count`, the `heading` after its `@@`, and `lines` |
| `Line` | `change`, `old_number()`, `new_number()`, `text` without its mark or LF, and `has_newline` |
| `LineChange` | `:kept(old_number, new_number)`, `:removed(old_number)` or `:added(new_number)` |

Paths are unquoted, and lose prefixes such as `a/` and `b/`, or git's `src://` and `dst://`. Otherwise
they're what the patch says, so check one before you open it: it may be absolute or contain `..`.

Git's output with `-z` is read too, where a commit's first header follows a NUL. So is
`git show --remerge-diff`, whose notes on conflicts stay in each file's `header`. A text with no diff
in it is accepted, and has no files.

### When a patch is refused
`parse` fails at the first thing that's wrong. Its `Error` has a `line_number` and a `problem`, and
prints as in `line 12: the hunk overlaps the one before it`. reader/errors.stet lists the problems, and
NOTES.md says how doubtful input is read.

A colored diff is refused, so ask for one with `--color=never`. So is a text that begins with UTF-16's
byte order mark, which you can convert to UTF-8 first.

## Following a line
`patch.line_map()` prepares a `LineMap`, which borrows the patch. Ask it where a line went with
`forward(path, number)`, or where one came from with `back(path, number)`. This moves some comments
with their lines:

```stet
import io
import patches/unidiff

fn main() {
  text = io.read_stdin()
  patch = unidiff.parse(text)
  lines = patch.line_map()
  for (path, number) in [("README", 3), ("schema.sql", 8), ("café.txt", 1)] {
    news = match lines.forward(path, number) {
      :place(new_path, new_number) => "is now {new_path.utf8_lossy()}:{new_number}"
      :gone(file, last_number) => "was removed by files[{file}], as its line {last_number}"
      :unknown => "can't be followed"
    }

    Console.print("{path}:{number} {news}")
  }
}
```

Given demo/sample.patch, it prints:

    README:3 is now README.txt:3
    schema.sql:8 was removed by files[2], as its line 8
    café.txt:1 can't be followed

| `Destination` | What it means |
|-|-|
| `:place(path, number)` | The line's path and number on the other side |
| `:gone(file, number)` | `patch.files[file]` removes the line or, going back, adds it, and has it at that number. Its commit's message is the nearest `commentary` at or before that file |
| `:unknown` | The patch doesn't say, or there can be no such line |

Paths are as the reader reports them, unless you drop folders, and a line whose path the patch doesn't
name stays put. A patch is taken as a series of steps, such as commits, and a step's files all change
at once. NOTES.md has the rules, and demo/follow.stet answers questions from standard input.

Preparing takes time in proportion to the patch, so do it once. A question then costs one lookup of
its path, and a binary search in each step that names the line's file. A million questions on a patch
of 100,000 files, hunks or lines take about half a second.

### Dropping leading folders
`diff -ruN old new` calls a file `old/src/menu.txt` and `new/src/menu.txt`. To follow its lines as
`src/menu.txt`, say how many leading folders to drop from the patch's paths:

```stet
import io
import patches/unidiff

fn main() {
  text = io.read_stdin()
  patch = unidiff.parse(text)
  lines = patch.line_map(drop_folders: 1)
  if lines.forward("src/menu.txt", 2) is :place(path, number) {
    Console.print("src/menu.txt:2 is now {path.utf8_lossy()}:{number}")
  }
}
```

Given demo/folders.patch, it prints:

    src/menu.txt:2 is now src/menu.txt:3

- The count is a `FolderCount`, which is any Int from 0 up, and is 0 by default. Check one that comes
  from outside with `unidiff.FolderCount.of(number)`.
- **`patch -p` counts `a/` and `b/`, and this doesn't,** since the reader has already taken them off.
  So where `patch` needs `-p1`, use 0 for `git diff` or `diff -ruN a b`, and 1 for `diff -ruN old new`.
- A folder is everything through the first run of slashes, so with 1, `./f`, `/f` and `new//f` all
  become `f`. A path with too few folders loses all that it has.
- Answers give the shortened paths. The path in a question is never shortened, and the patch's `files`
  keep their whole paths.
- Paths are shortened once, when the map is prepared. But if the count gives one path to the files of
  many steps, a question about that path goes through all of them, and is that much slower.

## Limits
### Changes that can be missed with no error
- A diff has to start in the first column, so one that's indented or quoted with `>` is commentary.
  That's why `git log -p --graph` has no files.
- If the counts of a file's last hunk stop just before an empty line, the rest of that hunk is taken
  for prose, and its lines are lost.
- A git header that's cut short before its `+++` line is a file with no hunks.
- `git diff --word-diff` of indented lines can be accepted with no changed lines, and so can a merge's
  combined diff that has only binary files.
- UTF-16 with no byte order mark isn't noticed, and has no files.

### Files that can be misreported
- A prefix can't always be told from a folder, so the reader doesn't vouch for what another tool will
  do with a forged patch.
- If a patch was pasted and its tabs became spaces, a name can gain spaces at its end. Empty names give
  an empty path.
- A real file that's dated at the epoch is reported as created or deleted, if its only hunk just adds
  or just removes lines at its top, with no kept lines.
- Only a line that begins with `remerge ` is read as a merge's note. If a note runs over several lines,
  as it does for a name that has an LF, the header ends there. That file can then be reported twice,
  or not as binary.
- A header that git could have written is read, even if two joined diffs have the same bytes. That can
  hide a file's deletion or creation. `git diff -D` writes no hunks when it deletes the file `x b/x`,
  so with a plain diff that deletes `x` straight after it, only `x` is reported. It takes a path that
  has a space and repeats the other file's name, and an empty line between the diffs prevents it.

### Sound patches that can be refused
- Prose and diffstats need an empty line above them. Straight after a hunk, a line that begins with a
  space, `+` or `-` is refused. Straight after a git header with no hunks, one that begins like a
  field, such as "index the orders" or "Binary files are skipped", is read as that field or refused.
- Prose that begins with `@@` is refused after a hunk, even below an empty line.
- A file that has no hunks and a space in its name can be refused under unusual prefixes, such as
  `v1/old/` and `v2/new/`.

### Lines that can be followed wrongly
- `git log -p` needs `--reverse`, since steps are taken in the text's order. They have to be one line
  of history, with each commit on top of the one before.
- Joined diffs need a line between them, and an empty one will do. Without it, the second one's first
  files may be taken as part of the first one's last step.
- A cover letter's interdiff is taken as a step, and a `Submodule` line splits a commit into two.
- Changes that a patch leaves out can't always be noticed. Missing hunks only show if they change the
  length of a stretch above another hunk. A file that's left out seems unchanged, and so does a binary
  one in plain diff's output.
- A patch seldom says how long a file is, so a number past its end usually gets an answer too. In a
  deleted file it's gone, and going back so is one in a created file.
- Dropping too many folders can give different files one path, as 1 does to `x/f` and `y/f`. In one
  step, their lines are then unknown, and so are lines that would go forward to such a path. In
  different steps they're taken for one file, with no warning, and `diff -r` gives each file a step.
- No count of folders suits `git diff --no-index` with absolute folders and a rename, or under
  `diff.noprefix` or `diff.mnemonicPrefix`. Nor does one suit a series that mixes `pkg.orig/` with `a/`.

## What's proved
These hold for every patch that `parse` accepts:
- **Printing it gives back its text.** Each hunk line is printed from its change and its text, so
  those are what the patch says. Each is one whole line of the patch.
- **A hunk is what its header declares.** Its ranges are the decimal numbers in its `@@` line. It has
  exactly that many old and new lines, numbered one by one from those starts.
- **No hunk's header is missed.** The patch has as many hunks as the text has lines that begin with
  `@@ -`, so none is hidden in commentary, in a file's header or in another hunk.
- **No git file is lost,** even if it has no hunks. The patch has as many files with a `diff --git`
  header in the first column as the text has such lines that are followed by one of git's fields, or
  by `---` and `+++`. Nor is a header that follows a NUL left in commentary, unless its line has a
  later one. A file that doesn't begin with `diff --git` begins with `---`, and has a hunk.
- **No colored diff is taken for commentary.** No line there begins with color codes and then
  `diff --git ` or `@@`, or has the former after a NUL and color codes. Nor does the text begin with
  UTF-16's byte order mark.
- **No `File` reports a line twice.** Its hunks are in order and don't overlap, and its old and new
  line numbers only rise. A path that appears twice is two files, which aren't compared.
- **A file that's reported as created has only added lines,** and a deleted one only removed lines.
  They're numbered from 1 with no gap, except in a created file whose header begins with `diff --git`
  and has no `new file mode` line, since `git log -L` gives such a file in part.
- **`added_lines()` and `removed_lines()`** give the numbers of just the lines that the hunks add or
  remove, in strictly rising order.
- **A line with no newline** is in its file's last hunk, and is that hunk's last old line or its last
  new one.

These hold for every line that's followed through such a patch, with any count of folders to drop:
- **If it goes forward to a place, it comes back from there to where it began,** so no two lines land
  on one place.
- **Once a step removes it, it gets no place.** Going back, the same holds once a step adds it.
- **The answer is the one that NOTES.md's rules give.** That covers where each step ends, which file
  the line follows there, and where that file takes it. So a line is only unknown if those rules say so.
- **A path loses just that many folders,** or all that it has. With a count of 0, lines follow the
  paths as they were read.

For every input, `parse`, `added_lines()`, `removed_lines()`, `line_map()`, `forward` and `back` never
panic, and always end. That doesn't cover running out of memory.

### Where the proofs stop
- They don't say which texts are accepted, so a `parse` that refused everything would meet them.
  Three parts of it are proved not to refuse what's valid: reading a hunk's header, reading a line
  that has a mark, and comparing two hunks' order.
- The reader never sees the files themselves, so line numbers are only as true as the hunks' headers.
  Wrong counts aren't always noticed. If they're too small, a hunk's last lines can be taken for prose.
  If they're too large, the next `---` and `+++` lines of a plain diff can be taken for content, and
  that file's hunks are then reported under the file before it.
- Following a line is proved for the paths and steps as they were read, and reading paths is only
  tested. A line can get a wrong place, even a removed line, if a path keeps part of its prefix, if a
  message quotes a diff, or if there's commentary between two files of one commit.
- A diff that doesn't start in the first column is commentary, and isn't counted as lost, unless it's
  a git header straight after a NUL.

The claims are on `parse` in unidiff.stet, on the types `File`, `Hunk` and `Line` and their functions
in reader/, in follow/, and in proved.stet. reader/landmarks.stet defines what's counted, and
reader/hidden.stet defines what commentary can't hide.

## What's only tested
- Valid patches are accepted, and a refusal has the right line and problem.
- A file gets the names, modes and kind of change that its header gives, and a hunk gets its heading.
  So a git file is proved to be counted, but it's only tested that its change of mode, creation,
  deletion, rename or copy is reported under its own path or refused.
- A header that follows a NUL is read as it is in the first column.
- The prefixes `src://` and `dst://` give what `src/` and `dst/` do, wherever they're taken off.
- A line that's left over after a hunk's counts is told from prose, and is reported.
- The steps are a real history's commits, so a line that's followed reaches its own text.
- With a count of 1, each line that `diff -ruN old new` keeps reaches that line in the new folder.
- A large patch doesn't take quadratic time, and questions about one are quick.

`stet prove` checks the proofs, and `stet test --scripts` runs the tests. Besides examples and
generated diffs, the tests make these checks:
- tests/model.tests compares the reader with a plain one on about 150,000 short texts.
- tests/names_model.tests has a plain rule for when a git header's names agree, and
  tests/following_model.tests has a plain way to follow a line.
- test/real_tools.py reads what real git and GNU diff write for random folders and histories.
- test/large.py reads patches of a million lines, hunks or files, and test/large_questions.py asks a
  million questions about large patches.
- test/readme.py runs the three programs on this page.
