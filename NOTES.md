# Notes

## Rules that must always hold
1. Printing a patch that was accepted gives back its text, byte for byte.
2. An accepted hunk has exactly the old and new lines that its header declares.
3. Every line has its true number in the old file, the new file or both, which is the one that its
   hunk's header gives it. In a file that's created or deleted, the numbers run from 1 without a gap.
   The one exception is a created file whose header begins with `diff --git` and has no
   `new file mode` line, which is how `git log -L` writes one.
4. Only the counts end a hunk, so a line in it is content, whatever bytes it holds, and is never
   mistaken for a file header.
5. A file's hunks never overlap, so no line is reported twice.
6. A hunk is never passed off as commentary, and nor is a git file that has none, even in git's or
   diff's usual colors. A broken hunk is reported, with its line.
7. No input crashes or hangs the reader, and nor does any question about a line.
8. A git file's change of mode, creation, deletion, rename or copy is reported under that file's own
   path, or the patch is refused.
9. What git writes is never refused for rule 8, with no prefixes or with any that end in a slash.
10. A line that's followed forward to a place comes back from there to where it began, so no two
    lines land on one place.
11. A line is never given a place by a step that removes it or, going back, adds it.
12. With a count of 1 folder to drop, `diff -ruN old new` of two folders of text files takes each line
    that it keeps to that same line in the new folder, under its path inside the project.
13. The prefixes `src://` and `dst://` give the same files and answers as `src/` and `dst/`, except
    that names which keep their prefixes stay as they were written, as in `src://old/f`.

## Other rules

### Commentary
- Context diffs and plain diff's `Only in` and `Binary files` lines are commentary.
- In commentary, `diff --git ` straight after a NUL is read as it is in the first column, and the text
  through that NUL is commentary. If a line has several, the last is the header, for rule 8, since
  `git diff --raw -z` can list a path that begins with `diff --git `. The line numbers of errors count
  only LFs.
- A diff is colored if a line begins with one or more color codes and then `diff --git ` or `@@`, or
  has the codes and the former after a NUL. A code is ESC, `[`, any digits and semicolons, and `m`.
  Other colored prose is commentary.
- A merge's combined diff (`@@@`, or more for more parents) is refused.
- A line that begins with `@@ -` in commentary is refused, as a hunk without a file. So only empty
  lines can come between two hunks of one file.
- `---` and `+++` lines with no `diff --git` above them are prose, unless a hunk follows or the text
  ends there, which is refused.
- A line that comes straight after a hunk and begins with a space, `+` or `-` is refused as a surplus,
  unless it begins a file's header or a mail signature. A signature is `-- ` or `--`, followed by a
  line that doesn't begin with a space, `+` or `-` and doesn't begin a file's header.

### Hunks
- A tab isn't a mark, so `diff -T` is refused if it has kept lines. Otherwise its tabs are text.
- An empty line inside a hunk is a kept line.
- A CR before an LF is ignored in headers, and is part of the text in a hunk's lines.
- The patch's own last LF may be missing. Only a line that begins with `\ ` says that a file's is,
  and it's refused unless it follows the last line of a version of the file. After a kept line the
  other version may go on, as `diff -w` writes it, and in that version the line has its newline.
- A hunk's header is refused if its line numbers don't fit in an Int. One that's missing at the end of
  the text is reported on the line after the last LF.
- Hunks that are out of order are refused, even if they don't overlap.
- A hunk's new start needn't agree with what earlier hunks add and remove, since
  `git diff --ignore-blank-lines` leaves hunks out.

### Headers
- A file is created or deleted if git's header says so, or if one side is `/dev/null`, is marked
  `(nonexistent)`, or is empty in the file's only hunk and alone in being dated at the epoch. It's
  refused if that side has lines, or if the other side's hunks leave a gap that rule 3 doesn't allow.
- A git header with no hunks runs on through every line that begins like one of its fields, and
  through `---` and `+++`.
- In a git header, a line that begins with `remerge ` is a field that says nothing about the file. A
  header with no other fields is a modified file with no hunks.
- `rename old` and `rename new` mean just what `rename from` and `rename to` do.
- A git header that gives two different values for one mode or path is refused. The mode on its
  `index` line only counts for a version that exists and has no mode of its own.

### Paths
- A bare name on a `---` or `+++` line ends at its first tab, or else before a closing time. But in a
  git header, it runs on to the line's end, closing time or last tab if the `diff --git` line then has
  both names. So a time that's only on the `---` and `+++` lines is a date.
- A git header that has a mode line of its own (old, new, new file or deleted file), or is a rename or
  a copy, has to give the same paths on its `diff --git` line as on its `---`, `+++`, rename and copy
  lines. Otherwise it's refused on its first line, as contradicting itself. The prefixes may differ
  from line to line, and any split of the `diff --git` line that fits will do. `/dev/null` fits any
  path, but a name that's marked `(nonexistent)` is compared like any other. In any other git header,
  the `---` and `+++` names win.
- Beside `/dev/null`, if the `diff --git` line that has to agree can be split to give one path twice,
  no other split will do. The one exception, for rule 9, is a header that git could have written: it
  has an `index` line that isn't an empty file's, and a split that has the `---` or `+++` name exactly,
  and whose two names are the same after their last slashes. It's read by that name, even though two
  joined diffs can have the same bytes, which rule 8 would refuse.
- A rename's or a copy's paths gain any folder that both of its names have after their first, which is
  how git writes one in a submodule. Anything else in front of them that ends in a slash is a prefix.
- A plain diff's names lose `a/` and `b/` only as a pair, in which `/dev/null` can stand for either.
  Git's names also lose any first folder that's all they differ in. A prefix that's lost takes its
  whole run of slashes with it.

### Following a line
- A file begins a new step if it has any commentary above it, even an empty line, or has the new path
  of a file already in the step, or has the old path of one and neither is a copy.
- Steps are found from the whole paths, so two files that shorten to one path don't begin a new step.
  The rules below use the shortened paths.
- Forward takes the steps in the text's order, and back in reverse. The first gone or unknown is the
  answer.
- In a step, a line follows the file that has its path as the old path, unless that's a copy. Going
  back, it follows the file that has its path as the new path, even a copy. If the step has two or
  more such files, the line is unknown.
- If the step has no such file, the line stays put. But it's unknown if its path is some file's new
  path or, going back, the old path of a file that isn't a copy.
- Going forward, a line that its file keeps is unknown if another file in the step has the same new
  path, since it couldn't come back. One that its file removes is still gone. Going back, lines may
  reach one old path from several files, as they do from copies.
- Every line of a deleted file is gone, and going back so is every line of a created one, binary or
  not. Any other binary file is unknown. Any other file with no hunks keeps its numbers.
- A line in a hunk goes where the hunk says.
- The stretch above the first hunk, or between two, maps line for line if it's as long in the old
  file as in the new. Otherwise all of it is unknown.
- Lines below the last hunk keep their distance from its end. If it has a line with no newline,
  they're unknown.
- A number below 1 is unknown, whatever its path. So is a line that any step would move past the
  largest Int, even if a later step would bring it back.
