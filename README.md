# unidiff
A Stet package that reads unified diffs into files, hunks and numbered lines. It finds them among
prose, such as a mail or a commit log, checks each hunk against its declared counts, and prints an
accepted patch back exactly.

Add it to a program with `stet add PATH_TO_THIS_FOLDER patches/unidiff`. This one prints the lines
that a patch adds:

```stet
import io
import patches/unidiff

fn main() {
  text = io.read_stdin()
  patch = unidiff.parse(text)
  for file in patch.files {
    Console.print("{file.path().utf8_lossy()}: {file.added_lines()}")
  }
}
```

Given demo/sample.patch, it prints:

    café.txt: [1]
    README.txt: []
    schema.sql: [8]

demo/main.stet goes further, into each hunk's lines:

    stet build demo/main.stet -o tmp/demo
    tmp/demo < demo/sample.patch

## What you get
`parse(text)` takes a Str or bytes, and returns a Patch that borrows them. Paths and lines are bytes,
since a patch needn't be UTF-8.

| Type | What it has |
|-|-|
| `Patch` | `files`, the `trailer` of prose after them, and `print()` |
| `File` | `change`, `path()`, `old_path()`, `new_path()`, `hunks`, `added_lines()`, `removed_lines()`, git's `old_mode`, `new_mode` and `is_binary`, its `header` as written, and the `commentary` before it |
| `FileChange` | `:created(path)`, `:deleted(path)`, or `:modified`, `:renamed` or `:copied` with an old and a new path |
| `Hunk` | `old_range` and `new_range`, each with a `start` and a `count`, the `heading` after its `@@`, and `lines` |
| `Line` | `change`, `old_number()`, `new_number()`, `text` without its mark or LF, and `has_newline` |
| `LineChange` | `:kept(old_number, new_number)`, `:removed(old_number)` or `:added(new_number)` |

Paths are unquoted, and lose prefixes such as `a/` and `b/`. Otherwise they're what the patch says,
so check one before you open it: it may be absolute or contain `..`.

`parse` fails at the first thing that's wrong, with an `Error` that has a `line_number` and a
`problem`, and prints as in `line 12: the hunk overlaps the one before it`. The problems are listed in
reader/errors.stet. A text with no diff in it is accepted, and has no files. NOTES.md says how
doubtful input is read.

## What's proved
For every input:
- Printing an accepted patch gives back its text. Each hunk line is printed from its change and its
  text, so those are what the patch says.
- A hunk has exactly as many old and new lines as its ranges count, numbered one by one from their
  starts.
- A file's hunks are in order and don't overlap, and no old or new line number occurs twice in them.
- `parse` never panics, and always ends. That doesn't cover running out of memory.

## What's only tested
- That valid patches are accepted, and that a refusal has the right line and problem.
- Reading the numbers in a hunk's header, and names, modes and kinds of change in a file's header.
- Telling prose from a patch, including a line left over after a hunk's counts.
- `added_lines()` and `removed_lines()`, and that only a file's last line lacks a newline.

The tests include generated diffs, the output of real git and GNU diff on random folders
(test/real_tools.py), and patches of a million lines, hunks or files (test/large.py).
