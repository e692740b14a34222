#!/usr/bin/env python3
# Runs the demo on patches of some tens of megabytes, each stretched in a different direction. One
# that took quadratic time would run for hours.
import subprocess
import tempfile
import time
from pathlib import Path

MANY = 1_000_000
LONG = 30 * MANY
NAMES = "--- x\n+++ x\n"
HUNK = "@@ -1 +1 @@\n-a\n+b\n"


# Each case has a title, a patch, an exit code and the number of lines that the demo prints.
def cases():
    yield "lines", f"{NAMES}@@ -0,0 +1,{MANY} @@\n" + "+a line of ordinary length\n" * MANY, 0, MANY + 1
    hunks = "".join(f"@@ -{n} +{n} @@\n-a\n+b\n" for n in range(1, MANY + 1))
    yield "hunks", NAMES + hunks, 0, 2 * MANY + 1
    yield "a late error", NAMES + hunks + HUNK, 1, 0
    yield "files", f"diff --git a/x b/x\nindex 1..2\n{NAMES}{HUNK}" * MANY, 0, 3 * MANY
    yield "prose like headers", "--- x\n+++ x\ndiff --git a b\nno\n" * MANY, 0, 0
    yield "headers after NULs", "Hi\0diff --git a/x b/x\nold mode 1\n" * MANY, 0, MANY
    yield "many on one line", "\0diff --git a/x b/x\0\x1b[1m" * MANY + "\nno\n", 0, 0
    yield "color codes", "\x1b[1m" * (LONG // 4) + "@@\n", 1, 0
    yield "empty lines", NAMES + HUNK + "\n" * LONG, 0, 3
    yield "one line", f"{NAMES}@@ -0,0 +1 @@\n+" + "a" * LONG, 0, 2
    yield "spaces in a name", "diff --git " + "a b/" * (LONG // 4) + "\nold mode 1\n", 1, 0
    path = "a b/" * (LONG // 8)
    yield "uneven prefixes", f"diff --git original/{path} new/{path}\nold mode 1\n", 0, 1
    yield "a long rename", f"diff --git a/{path}x b/{path}y\nrename from {path}x\nrename to {path}y\n", 0, 1
    # Each space nearly fits, so trying them all would be slow.
    run = "a /" * (LONG // 24)
    top = f"diff --git a/{run}{run}x b/{run}y\n"
    yield "a rename that nearly fits", f"{top}rename from {run}z{run[1:]}a\nrename to {run}y\n", 1, 0
    yield "labels that nearly fit", f"{top}old mode 1\n--- a/{run}a\t\n+++ b/{run}y\t\n{HUNK}", 1, 0
    twins = f"diff --git a/{run}x b/{run}x\ndeleted file mode 1\nindex 1..0\n"
    yield "a piece of a path", f"{twins}--- a/{run}a\t\n+++ /dev/null\n@@ -1 +0,0 @@\n-a\n", 1, 0
    tabs = run.replace("/", "\t")
    yield "tabs in a name", f"diff --git a/{tabs} b/{tabs}\n--- a/{tabs}\t1\n+++ b/{tabs}\t2\n{HUNK}", 0, 3
    yield "created files", "diff --git a/x b/x\nnew file mode 1\n--- /dev/null\n+++ b/x\n@@ -0,0 +1 @@\n+a\n" * MANY, 0, 2 * MANY
    yield "escapes in a name", '--- x\n+++ "' + "\\101" * (LONG // 4) + f'"\n{HUNK}', 0, 3


with tempfile.TemporaryDirectory() as scratch:
    demo = Path(scratch, "demo")
    subprocess.run(["stet", "build", "demo/main.stet", "-o", demo], check=True)
    for title, patch, code, lines in cases():
        start = time.monotonic()
        run = subprocess.run([demo], input=patch.encode(), capture_output=True, timeout=60)
        print(f"{title}: {len(patch) // MANY} MB in {time.monotonic() - start:.2f} s")
        assert (run.returncode, run.stdout.count(b"\n")) == (code, lines), run.stderr
