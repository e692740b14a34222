# Notes

## Open questions
- **Is prose allowed between two hunks of one file?** It's taken that it isn't, apart from empty
  lines, since the prose could be another file's mangled header. The second hunk is reported as
  having no file.
- **When is a line after a hunk a surplus, and when is it prose?** One that comes straight after and
  begins with a space, `+` or `-` is reported, unless it begins a file's header or a mail signature.
  After an empty line it's prose, since it may be a list. So counts that stop short just before an
  empty kept line that has lost its space go unnoticed in a file's last hunk. And a log that puts a
  diffstat straight after a hunk, as `git log -p --stat --format=` does, is refused.
- **Should a hunk's new start have to agree with the hunks before it?** It's taken that it needn't,
  since `git diff --ignore-blank-lines` leaves hunks out, and patches that had one cut out by hand
  still apply. Lines are numbered as the header says, so a new number is true of the file that was
  compared, which applying such a patch won't give.
- **Should a date alone make a file created or deleted?** It's taken that it should, for `diff -N`.
  So a real file that's dated at the epoch is taken for a missing one, if `diff -U0` has just one hunk
  for it, which only adds or only removes lines at its top. The alternative is to call both modified.
- **Where does a git header with no hunks end?** It's taken to run on through every line that begins
  like a field, and through `---` and `+++`. So with no empty line between them, a commit's subject
  such as "index the orders" is refused, and "Binary files are skipped" marks the file as binary.
  Ending it sooner could pass a real field off as prose.

## Rules that must always hold
1. Printing a patch that was accepted gives back its text, byte for byte.
2. An accepted hunk has exactly the old and new lines that its header declares.
3. Every line has its true number in the old file, the new file or both. In a file that's created or
   deleted, the numbers run from 1 without a gap. The one exception is a created file whose header
   begins with `diff --git` and has no `new file mode` line, which is how `git log -L` writes one.
4. Only the counts end a hunk, so content is never mistaken for a file header.
5. A file's hunks never overlap, so no line is reported twice.
6. A hunk is never passed off as commentary, and nor is a git file that has none. A broken hunk is
   reported, with its line.
7. No input crashes or hangs the reader.
8. A git file's change of mode, creation, deletion, rename or copy is reported under that file's own
   path, or the patch is refused.
9. What git writes is never refused for rule 8, with no prefixes or with any that end in a slash.

## Other rules
- A diff has to start in the first column. One that's indented, quoted with `>` or colored is
  commentary, as are context diffs and plain diff's `Only in` and `Binary files` lines.
- A merge's combined diff (`@@@`, or more for more parents) is refused.
- A line of prose that begins with `@@ -` is refused, as a hunk without a file.
- `---` and `+++` lines with no `diff --git` above them are prose, unless a hunk follows or the text
  ends there, which is refused.
- A mail signature is `-- ` or `--`, followed by a line that doesn't begin with a space, `+` or `-`
  and doesn't begin a file's header.
- A tab isn't a mark, so `diff -T` is refused if it has kept lines. Otherwise its tabs are text.
- An empty line inside a hunk is a kept line.
- A CR before an LF is ignored in headers, and is part of the text in a hunk's lines.
- The patch's own last LF may be missing. Only a line that begins with `\ ` says that a file's is,
  and it's refused unless it follows the last line of a version of the file. After a kept line the
  other version may go on, as `diff -w` writes it, and in that version the line has its newline.
- A hunk's header that's missing at the end of the text is reported on the line after the last LF.
- Hunks that are out of order are refused, even if they don't overlap.
- A file that appears twice, as in a series of commits, is two files, whose hunks aren't compared.
- A file is created or deleted if git's header says so, or if one side is `/dev/null`, is marked
  `(nonexistent)`, or is empty in the file's only hunk and alone in being dated at the epoch. It's
  refused if that side has lines, or if the other side's hunks leave a gap that rule 3 doesn't allow.
- A plain diff's names lose `a/` and `b/` only as a pair, in which `/dev/null` can stand for either.
  Git's names also lose any first folder that's all they differ in.
- A git header that has a mode line of its own (old, new, new file or deleted file), or is a rename or
  a copy, has to give the same paths on its `diff --git` line as on its `---`, `+++`, rename and copy
  lines. Otherwise it's refused on its first line, as contradicting itself. The prefixes may differ
  from line to line, and any split of the `diff --git` line that fits will do. `/dev/null` fits any
  path, but a name that's marked `(nonexistent)` is compared like any other.
- In any other git header, the `---` and `+++` names win over those on the `diff --git` line.
- A rename's or a copy's paths gain any folder that both of its names have after their first, which is
  how git writes one in a submodule. Anything else in front of them that ends in a slash is a prefix.
- `rename old` and `rename new` mean just what `rename from` and `rename to` do.
- A git header that gives two different values for one mode or path is refused. The mode on its
  `index` line only counts for a version that exists and has no mode of its own.
- A hunk's header is refused if its line numbers don't fit in an Int.
