# Reviews

## 2027-01-07, at 030492f
One bug was found, in reading names. None was found in hunks, printing or dropping folders.

### What was tried
All of it used the two demos and a scratch caller, with git 2.39 and GNU diff 3.8.
- 9,000 git diffs of random trees, compared with `git diff --raw`. They had odd names (spaces, ` b/`,
  quotes, tabs, CRs, dates, bytes that aren't UTF-8), renames, copies, empty and binary files, `-R`,
  `-D` and four kinds of prefix. Every path and kind of change agreed, and each printed back exactly.
- `diff -ruN old new` of the same 500 pairs of trees, following a line of each file with a count of 1.
- 6,400 logs with `-L`, `-W`, `-I`, `-w`, `-U0` and `--ignore-blank-lines`. Eight with `-W` were
  refused for overlapping hunks, which git does write and SPEC.md says to report.
- `git diff --no-index`, `-B`, submodules, changes of type, cover letters, odd dates and time zones,
  a patch cut at every byte, the same diff twice, and a diff inside a commit message.
- Inputs of 10 to 40 MB that repeat one piece of a header. Each was read in under half a second.

### Bug: with the prefixes `src://` and `dst://`, paths become absolute, and lines are followed wrongly
Commit `x` with the numbers 1 to 20, and a file `d`. Rename `x` to `y` in a second commit. In a third,
add a line at the top of `y` and delete `d`. Then read the output of:

    git log -p --reverse --src-prefix=src:// --dst-prefix=dst:// HEAD~2..

| | Right, and what `a/` and `b/` give | What the program gives, with no error |
|-|-|-|
| The files | renamed `x` to `y`, deleted `d`, modified `y` | renamed `x` to `y`, deleted `/d`, modified `/y` |
| Forward, `x` 5 | `y` 6 | `y` 5 |
| Forward, `d` 1 | gone | `d` 1 |
| Back, `y` 1 | gone | `x` 1 |

A created file gains the slash too. Rule 8 says that a creation or a deletion is reported under the
file's own path or refused, and README.md says that paths lose their prefixes. Here one file is both
`y` and `/y` in one patch. GNU `patch -p1` finds `d` and `y`, though `git apply` trips on the slash too.
A count of 1 is no way round it if files are in folders, since it makes a renamed `src/x` into `x`.

### For the owner to decide
These follow the written rules, or lie in a gap that's already named. Each could hurt a user, and all
but the last two come with no warning.

1. **No count suits some outputs of `git diff --no-index`.** Say `src/f` is changed and `src/x` is
   renamed. With `/tmp/rv/old` and `/tmp/rv/new`, the first is reported as `tmp/rv/old/src/f` and the
   second as `/tmp/rv/old/src/x`. So one needs a count of 3 and the other 4, and the lines of whichever
   loses are said to stay put. Plain `old new` works, unless the user has set `diff.noprefix` (a
   changed file needs 0, and a created, deleted or renamed one 1) or `diff.mnemonicPrefix` (2 and 1).
   Prefixes of two folders, such as `v1/old/`, do the same to any git diff that has a rename.
2. **A diff inside a message is taken as a step.** With a commit that adds two lines at the top of
   `f`, `git format-patch --stdout --cover-letter --interdiff=v1` takes `f` 5 to 8 and not 7, since
   the cover letter's interdiff is applied too. So is an unindented diff in a commit message.
3. **Commentary inside a commit splits it.** A commit adds a line at the top of `a`, moves the
   submodule `m`, and copies the old `a` to `z`. With `git diff -C --submodule=log` or `=diff`, `z` 5
   goes back to `a` 4 and not 5, and `z` 1 is gone.
4. **Wrong counts can lose lines, or a plain diff's file.** `@@ -1 +1 @@`, `-a`, `+b`, an empty line,
   `-c`, `+d` is accepted without its last two lines. And after `--- f`, `+++ f`, `@@ -1,2 +1,2 @@`,
   `-a`, `+b`, the header `--- g`, `+++ g` is content, so `g`'s hunk at line 9 is reported as `f`'s.
5. **A git patch that's cut short in a header can be accepted.** `diff --git a/f b/f`,
   `index 1..2 100644`, `--- a/f` is a modified file with no hunks, whose lines all keep their numbers.
6. **Too large a count joins different files.** With 2, `diff -ruN` of `x/f` and `y/f`, each with a
   new top line, takes `f` 5 to 7. It's slow too, though README.md says that a count "makes no question
   slower". On 10,000 files named `f`, 100,000 questions took 0.03 s with 1 and 17 s with 2. That's the
   allowed cost for each step, and 10,000 real steps on one file take as long with 0.
7. **A real file dated at the epoch is "created"** by `@@ -0,0 +1 @@`, so going back, lines that it
   kept are gone. The other way round, in the zone Africa/Monrovia `diff -N` prints a date 30 s off the
   epoch, and created and deleted files are reported as modified.
8. **A colored diff, or one saved as UTF-16, is accepted as having no files,** so every line stays put.
9. **Joined diffs can hide a deletion,** in the `x b/x` case that README.md's limits give.
10. **Prose that begins with `@@` is refused after a hunk,** even below an empty line. NOTES.md only
    says so of `@@ -`. `git log -p --reverse --format=%s` meets it with the subject `@@count is per class`.
11. **A binary file can make a whole `git diff --no-index` be refused,** as "the file's name can't be
    read". It does with the folders `plan a` and `plan b`, or with `diff.mnemonicPrefix` and a file
    named `my pic.png`.

NOTES.md's open question was tried too. `v1/f` to `v2/f` with `v2/f` to `v3/f` straight after it, as
two runs of `diff -u` write them, gives unknown with a count of 1, and not a wrong place.

## 2027-01-07, second review, at 38276c5
Two more bugs were found, both in reading headers that git writes. The code is as it was for the review
above, so its bug is still open.

### What was tried
It used the two demos, and a scratch program that adds the package and prints modes, headings and kept
lines, with git 2.39 and GNU diff 3.8.
- 7,600 diffs and logs of random histories with swapped, copied and rewritten files and symbolic links,
  under `-M`, `-C`, `-B`, `-D` and `-R`. Every line was followed both ways, and each that got a place
  reached its own text. In the 4,000 diffs, modes, headings and lines agreed with the files.
- 32,000 runs of `diff` and `git diff` with mixed options that ignore whitespace or lines, on files with
  and without a last newline. One `diff -B -I` was refused, for hunks that really overlap.
- About 36,000 git diffs of one file under 13 pairs of prefixes, with and without a submodule's folder.
  Paths were right under eight. Four more, of two folders or with one empty, were only checked for
  refusals, which gave item 7 below. With `/` as the prefix, git's own headers are wrong.
- Merges, conflicts in progress, `-z`, `--word-diff`, `log -L` with odd names, SHA-256, a series with
  CR LF, pasted patches, and series that mix styles.
- 28 inputs of up to 17 MB that were built to be slow, such as names that nearly match. None took 1 s.

### Bug 1: `git show --remerge-diff` loses a binary file, and reports other files twice
Commit `x` and `f`, which have some dozens of lines, a short `d` and a binary `pic`. On two branches,
change one line of `x`, one of `f` and all of `pic` in different ways. Change `d` on one and delete it
on the other. Merge them, and settle it by taking one side of each file, deleting `d` and renaming `x`
to `y`. Then read `git show --remerge-diff`, an ordinary two-way diff with headers such as:

    diff --git a/pic b/pic
    remerge warning: Cannot merge binary files: pic (afa46bd (c) vs. 287719c (c))
    remerge CONFLICT (content): Merge conflict in pic
    index fbdb77c..28eacf2 100644
    Binary files a/pic and b/pic differ

| | Right, and what it gives without the `remerge` lines | What the program gives, with no error |
|-|-|-|
| `pic` | modified, and binary | no file at all |
| `d` | deleted | deleted twice, first with no hunks |
| `x` | renamed to `y`, with a hunk | renamed with no hunks, and then modified from `x` to `y` |
| `f` | modified, with mode 100644 | modified, with no modes |
| Forward, `pic` 1 | unknown | `pic` 1 |
| Forward, `x` 1 | `y` 1 | unknown |
| Back, `y` 1 | `x` 1 | unknown |

Rule 6 says that a git file with no hunks is never passed off as commentary, and `pic` is. A review
tool would hide just the file that the merge's author chose by hand. A file whose mode changes is
reported twice too. Refusing the patch would at least warn, as it does for a combined diff. The claim
that no git file is lost still holds, since it doesn't count this header. `git apply --numstat` misreads
it in the same way.

### Bug 2: `git log -L` of a file whose name ends in a time is reported under another path
Commit the numbers 1 to 5 as `run 2026-05-01 10:00:00 +0200`, change line 2 in a second commit, and
read `git log -L2,2:'run 2026-05-01 10:00:00 +0200'`. Git writes no tab after the name there.

The file should be modified and created under its own path, by rule 8, as it is with `git log -p`. The
program reports both as `run`, with no error. With `-1`, the file's removed line 2 is said to stay put,
and isn't gone. A name with a tab in it is cut at the tab in the same way. Such names are rare.

### For the owner to decide
These follow the written rules, or lie in a gap that's already named, and aren't in the list above. All
but the last two come with no warning.

1. **With `-z`, a commit's first git header can be missed,** since it follows a NUL and so isn't in the
   first column. Tools often ask for that, as in `git diff --raw -z -p`, `--numstat -z -p` or
   `git log --oneline -z -p`. A pure rename there is lost. An edited copy of `m` becomes a modified
   file, so `m` 5 goes to `copy` 6, though `m` is unchanged.
2. **No count suits a series that mixes styles,** as a folder of quilt patches may. Join
   `diff -ruN pkg.orig pkg` and `diff -ruN a b`, each of which adds a top line to `src/f`. `patch -p1`
   takes line 5 to 7, but a count of 0 or 1 gives 6, and 2 gives 5. Nor does one suit folders of
   different depths, as in `diff -ruN ../pkg.orig .`, or git's prefixes when only one is empty.
3. **A pasted git patch gives a name with a space some more at its end.** Once tabs are spaces,
   `--- a/my notes` is read with two spaces after it, and the lines of `my notes` stay put.
   `git apply` and `patch` can't find the file either, but they say so.
4. **`git diff --word-diff` is accepted if each line of its hunks is indented** and the counts are
   equal. Every line is then kept, so the file has no added or removed lines.
5. **A merge's combined diff isn't refused if it only has binary files.** It has no `@@@`, so it's
   accepted as having no files.
6. **An empty new file with `---` and `+++` lines and no hunk makes the whole patch be refused.**
   `git apply` accepts that header. It was written by hand here, and git itself wasn't seen to write it.
7. **So does a file that has no hunks and a space in its name, under prefixes of two folders.** With
   `v1/old/` and `v2/new/`, `chmod +x 'my run.sh'` gives "the file's name can't be read", though
   `git apply -p2` reads it. It can happen with one empty prefix too. That's a bug if rule 9 is meant
   to cover names that are hard to split.
