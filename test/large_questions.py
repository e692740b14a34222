#!/usr/bin/env python3
# Asks a million questions of patches that have 100,000 files, hunks or lines, and checks each answer.
# If a question cost time for each of those, a case would run for many minutes.
import subprocess
import tempfile
import time
from pathlib import Path

MANY = 100_000
ROUNDS = 5
NUMBERS = range(1, MANY + 1)


def adding_top(path):
    return f"--- a/{path}\n+++ b/{path}\n@@ -0,0 +1 @@\n+top\n"


def moving(verb, source, target):
    return f"diff --git a/{source} b/{target}\n{verb} from {source}\n{verb} to {target}\n"


def both_ways(old_path, old_number, new_path, new_number):
    return [
        (f"forward {old_number} {old_path}", f"line {new_number} of {new_path}"),
        (f"back {new_number} {new_path}", f"line {old_number} of {old_path}"),
    ]


# Each case has a title, a patch, and a function that gives two questions and their answers.
def cases():
    moves_down = lambda n: both_ways(f"f{n}", 1, f"f{n}", 2)
    yield "files in one step", "".join(adding_top(f"f{n}") for n in NUMBERS), moves_down
    yield "a step for each file", "".join("\n" + adding_top(f"f{n}") for n in NUMBERS), moves_down
    yield "another file's steps", adding_top("x") * MANY, lambda n: both_ways("y", n, "y", n)
    ring = "".join(moving("rename", f"f{n}", f"f{n % MANY + 1}") for n in NUMBERS)
    yield "a ring of renames", ring, lambda n: both_ways(f"f{n}", 1, f"f{n % MANY + 1}", 1)
    for title, prose in ("copies in one step", ""), ("a step for each copy", "\n"):
        copies = "".join(prose + moving("copy", "x", f"f{n}") for n in NUMBERS)
        yield title, copies, lambda n: [("forward 1 x", "line 1 of x"), (f"back 1 f{n}", "line 1 of x")]
    series = "".join(adding_top(f"f{n % (MANY // 20)}") for n in NUMBERS)
    yield "20 steps for each file", series, lambda n: both_ways(f"f{n // 21}", 1, f"f{n // 21}", 21)

    names = "--- x\n+++ x\n"
    hunks = "".join(f"@@ -{n - 1},0 +{2 * n - 1} @@\n+a\n" for n in NUMBERS)
    yield "hunks", names + hunks, lambda n: both_ways("x", n, "x", 2 * n)
    hunk = f"{names}@@ -1,{MANY} +1,{2 * MANY} @@\n" + "+a\n b\n" * MANY
    yield "lines", hunk, lambda n: both_ways("x", n, "x", 2 * n)
    yield "below a long hunk", hunk, lambda n: both_ways("x", MANY + n, "x", 2 * MANY + n)
    ended = f"{names}@@ -1 +1,{MANY} @@\n-a\n\\ No newline\n" + "+b\n" * MANY
    yield "below the end", ended, lambda n: [
        (f"forward {n + 1} x", "unknown"),
        (f"back {n} x", f"gone as line {n} of files[0]"),
    ]


# These also have a count of folders to drop.
def cases_with_folders():
    top = lambda old, new: f"--- {old}\n+++ {new}\n@@ -0,0 +1 @@\n+top\n"
    moves_down = lambda n: both_ways(f"f{n}", 1, f"f{n}", 2)
    yield "two folders", "".join(top(f"old/f{n}", f"new/f{n}") for n in NUMBERS), moves_down, 1
    unknown = lambda n: [(f"forward {n} f", "unknown"), (f"back {n} f", "unknown")]
    yield "one path for all files", "".join(top(f"{n}/f", f"{n}/f") for n in NUMBERS), unknown, 1
    merging = "".join(moving("rename", f"old/f{n}", f"{n}/f") for n in NUMBERS)
    yield "one new path for all files", merging, lambda n: [(f"forward 1 f{n}", "unknown")] * 2, 1
    deep = top("old/" * MANY + "f", "new" + "/" * MANY + "f")
    for folders in MANY, 2**63 - 1:
        yield f"a count of {folders}", deep, lambda n: both_ways("f", n, "f", n + 1), folders


with tempfile.TemporaryDirectory() as scratch:
    demo, saved = Path(scratch, "follow"), Path(scratch, "patch")
    subprocess.run(["stet", "build", "demo/follow.stet", "-o", demo], check=True)
    for title, patch, pairs_for, folders in [*((*case, 0) for case in cases()), *cases_with_folders()]:
        saved.write_text(patch)
        pairs = [pair for n in NUMBERS for pair in pairs_for(n)]
        questions, answers = ("".join(f"{line}\n" for line in lines) * ROUNDS for lines in zip(*pairs))
        start = time.monotonic()
        found = subprocess.check_output([demo, saved, str(folders)], input=questions, text=True, timeout=30)
        print(f"{title}: {len(pairs) * ROUNDS} questions in {time.monotonic() - start:.2f} s")
        assert found == answers, title
