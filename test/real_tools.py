#!/usr/bin/env python3
# Has git and diff compare random folders. The changes that the demo reads from their output have to
# turn the old folder into the new one, and a line that's followed has to reach its own text.
import itertools
import os
import random
import re
import subprocess
import sys
import tempfile
from pathlib import Path

NAMES = ["x", "a/x", "b/x", "two words", "x b/y", "café", 'quo"te', "tab\there", "back\\slash"]
LINES = ["", " ", "a", "a\r", "-- a/x", "++ b/x", "- ", "@@ -1 +1 @@", "\\ x", "diff --git a/x b/x"]
URL_PREFIXES = "--src-prefix=src:// --dst-prefix=dst://"
GIT_COMMANDS = [
    "diff HEAD~",
    "diff HEAD~ -U0 --no-renames",
    "diff HEAD~ -U1 --no-prefix",
    "diff HEAD~ --src-prefix=i/ --dst-prefix=w/ -C --find-copies-harder",
    "diff HEAD~ --src-prefix=original/ --dst-prefix=new/",
    f"diff HEAD~ {URL_PREFIXES}",
    "diff HEAD~ --raw -z -p -C --find-copies-harder",
    "diff HEAD~ --numstat -z -p",
    "-c core.quotePath=false -c diff.suppressBlankEmpty=true show --stat --patch",
    "format-patch -1 --stdout",
    "format-patch -1 --stdout --attach",
]
ENV = {"PATH": os.environ["PATH"], "GIT_CONFIG_NOSYSTEM": "1", "TZ": "EST5"}


def git(folder, command, codes=(0,)):
    identity = ["-c", "user.name=Ann", "-c", "user.email=ann@example.com"]
    words = command.split() if isinstance(command, str) else command
    run = subprocess.run(["git", *identity, *words], cwd=folder, env=ENV, stdout=subprocess.PIPE)
    assert run.returncode in codes, command
    return run.stdout


def commit(folder):
    git(folder, "add -A --no-warn-embedded-repo")
    git(folder, "commit -q --allow-empty -m Change")


def random_line(rng):
    return rng.choice(LINES) if rng.random() < 0.5 else f"line {rng.randrange(1000)}"


def edited(rng, text):
    lines = text.split("\n")
    for _ in range(rng.randrange(5)):
        at = rng.randrange(len(lines) + 1)
        lines[at : at + rng.randrange(3)] = [random_line(rng) for _ in range(rng.randrange(3))]
    return "\n".join(lines)


def random_trees(rng):
    before = {}
    for name in rng.sample(NAMES, 6):
        lines = [random_line(rng) for _ in range(rng.choice([0, 1, 5, 40]))]
        before[name] = "\n".join(lines) + rng.choice(["", "\n"])
    after = {name: edited(rng, text) for name, text in before.items() if rng.random() < 0.7}
    for name in NAMES:
        if name not in before and rng.random() < 0.7:
            after[name] = edited(rng, rng.choice(["", *before.values()]))
    return before, after


def write_tree(folder, tree):
    folder.mkdir(exist_ok=True)
    for name in NAMES:
        (folder / name).unlink(missing_ok=True)
    for name, text in tree.items():
        (folder / name).parent.mkdir(exist_ok=True)
        (folder / name).write_bytes(text.encode())


def lines_of(text):
    return re.findall(r"[^\n]*\n|[^\n]+", text)


# What's left of a file's lines if whitespace doesn't count.
def squeezed(lines):
    return "".join(re.sub(r"\s", "", line) + "\n" for line in lines)


def apply_lines(text, listing):
    pattern = r"^  ([-+])(\d+) (.*)\n(  \(no newline\)\n)?"
    changes = [
        (mark, int(number), line + ("" if no_newline else "\n"))
        for mark, number, line, no_newline in re.findall(pattern, listing, re.M)
    ]
    lines = lines_of(text)
    for mark, number, line in reversed(changes):
        if mark == "-":
            assert lines.pop(number - 1) == line
    for mark, number, line in changes:
        if mark == "+":
            assert number - 1 <= len(lines)
            lines.insert(number - 1, line)
    return lines


def apply(demo, patch, before, join="".join):
    listing = subprocess.check_output([demo], input=patch).decode()
    tree = dict(before)
    for kind, paths, lines in re.findall(r"^(\w+) (.*)\n((?:  .*\n)*)", listing, re.M):
        source, target = paths.split(" -> ")[0], paths.split(" -> ")[-1]
        assert (target in before) == (kind in ("modified", "deleted"))
        text = join(apply_lines("" if kind == "created" else before[source], lines))
        if kind in ("deleted", "renamed"):
            del tree[source]
        if kind == "deleted":
            assert text == ""
        else:
            tree[target] = text
    return tree


def check_but_for_whitespace(demo, patch, before, after):
    found = apply(demo, patch, before, squeezed)
    for name in NAMES:
        assert squeezed(lines_of(found.get(name, ""))) == squeezed(lines_of(after.get(name, ""))), name


# The patch is refused, unless nothing has changed.
def check_colored(demo, patch, has_changes):
    run = subprocess.run([demo], input=patch, capture_output=True)
    assert (run.returncode, b"the diff is colored" in run.stderr) == (int(has_changes), has_changes), patch


def check_git(demo, folder, before, after):
    git(folder, "init -q")
    for tree in before, after:
        write_tree(folder, tree)
        commit(folder)
    for command in GIT_COMMANDS:
        assert apply(demo, git(folder, command), before) == after, command
    for command in "diff HEAD~", "show --stat --patch", "show --oneline -z -U0":
        check_colored(demo, git(folder, f"{command} --color=always"), before != after)
    for options in "-w", "-b -U1", "--ignore-cr-at-eol":
        check_but_for_whitespace(demo, git(folder, f"diff HEAD~ {options}"), before, after)


def check_submodule(demo, folder, before, after):
    inner = folder / "sub module"
    inner.mkdir()
    for repository in folder, inner:
        git(repository, "init -q")
    for tree in before, after:
        write_tree(inner, tree)
        commit(inner)
        commit(folder)
    before, after = ({f"{inner.name}/{name}": text for name, text in tree.items()} for tree in (before, after))
    for options in "", "--no-prefix", URL_PREFIXES:
        assert apply(demo, git(folder, f"diff HEAD~ --submodule=diff {options}"), before) == after, options


# Two branches change a folder, and their merge is settled with a third version. Its diff is read as it
# would be with another field that says nothing in place of each of git's notes.
def check_remerge(demo, folder, rng):
    git(folder, "init -q")
    before, after = random_trees(rng)
    for switch, tree in ("-c base", before), ("-c two", after), ("base", random_trees(rng)[1]):
        git(folder, f"switch -q {switch}")
        write_tree(folder, {**tree, "picture": f"\0{switch}"})
        commit(folder)
    git(folder, "merge -q two", codes=(1,))
    write_tree(folder, {name: edited(rng, text) for name, text in after.items()} | {"picture": "\0"})
    commit(folder)
    patch = git(folder, "show --remerge-diff")
    plain, notes = re.subn(rb"(?m)^remerge .*", b"similarity index 50%", patch)
    listing = subprocess.check_output([demo], input=patch)
    assert notes > 0 and b"modified picture (binary)\n" in listing
    assert listing == subprocess.check_output([demo], input=plain)
    assert len(re.findall(rb"(?m)^\w", listing)) == len(re.findall(rb"(?m)^diff --git ", patch))


# The last commit in the history of some ranges of lines creates the file in part.
def check_line_history(demo, folder, rng):
    git(folder, "init -q")
    lines = [f"line {number}\n" for number in range(1, 41)]
    ends = sorted(rng.sample(range(1, 41), rng.choice([2, 4, 6])))
    ranges = list(zip(ends[::2], ends[1::2]))
    name = rng.choice([*NAMES, "run 2026-05-01 10:00:00 +0200"])
    for tree in {name: "".join(lines)}, {name: "".join(lines).replace(lines[ends[0] - 1], "changed\n")}:
        write_tree(folder, tree)
        commit(folder)
    log = git(folder, ["log", *(f"-L{first},{last}:{name}" for first, last in ranges)])
    listing = subprocess.check_output([demo], input=log).decode()
    # Some versions of git leave the later ranges out of that commit.
    written = re.findall(r"^\+line (\d+)$", log.decode(), re.M)
    added = "".join(f"  +{number} line {number}\n" for number in written)
    assert listing == f"modified {name}\n  -{ends[0]} line {ends[0]}\n  +{ends[0]} changed\ncreated {name}\n{added}", listing


# No two lines are alike and none changes its order, so a line's text shows where it went. A file is
# only renamed to a name that's free, and keeps enough of its lines for git to notice.
def random_history(rng):
    fresh = (f"line {number:05}\n" for number in itertools.count())
    trees = [{name: [next(fresh) for _ in range(40)] for name in rng.sample(NAMES, 5)}]
    for _ in range(4):
        tree = {name: list(lines) for name, lines in trees[-1].items()}
        for lines in tree.values():
            for _ in range(rng.randrange(3)):
                at = rng.randrange(len(lines) + 1)
                lines[at : at + rng.randrange(3)] = [next(fresh) for _ in range(rng.randrange(3))]
        source, target = rng.choice(list(tree)), rng.choice([name for name in NAMES if name not in tree])
        moved = tree.pop(source)
        tree[target] = moved if rng.random() < 0.7 else [next(fresh) for _ in range(40)]
        trees.append(tree)
    return trees


def places(tree):
    return {line: (number, name) for name, lines in tree.items() for number, line in enumerate(lines, 1)}


# Each line of the first tree is at its place in the last, or is gone as the line that it last was.
def check_journeys(follow, log, direction, trees, folders=0):
    questions, answers = "", ""
    history = [places(tree) for tree in trees]
    for line, (number, name) in history[0].items():
        questions += f"{direction} {number} {name}\n"
        number, name = [found[line] for found in history if line in found][-1]
        answers += f"line {number} of {name}\n" if line in history[-1] else f"gone as line {number}\n"
    found = subprocess.check_output([follow, log, str(folders)], input=questions.encode()).decode()
    assert re.sub(r" of files\[\d+\]", "", found) == answers, direction


def check_following(follow, folder, rng):
    git(folder, "init -q")
    trees = random_history(rng)
    for tree in trees:
        write_tree(folder, {name: "".join(lines) for name, lines in tree.items()})
        commit(folder)
    log = folder / "log"
    for command in [
        "log -p --reverse",
        "log -p --reverse -U0 --oneline",
        "log -p --reverse --oneline -z",
        "log -p --reverse --raw -z",
        f"log -p --reverse {URL_PREFIXES}",
        "format-patch --stdout",
    ]:
        log.write_bytes(git(folder, f"{command} -M HEAD~{len(trees) - 1}.."))
        check_journeys(follow, log, "forward", trees)
        check_journeys(follow, log, "back", trees[::-1])


def diff(folder, options, names=("a", "b")):
    command = ["diff", *options.split(), *names]
    return subprocess.run(command, cwd=folder, env=ENV, stdout=subprocess.PIPE).stdout


def check_diff(demo, folder, before, after):
    write_tree(folder / "a", before)
    write_tree(folder / "b", after)
    for options in "-ruN", "-rN -U0", "-rupN --suppress-blank-empty":
        found = apply(demo, diff(folder, options), before)
        # diff -N writes nothing for an empty file that's created or deleted.
        for name in NAMES:
            assert found.get(name, "") == after.get(name, ""), (options, name)
    check_colored(demo, diff(folder, "-ruN --color=always"), diff(folder, "-ruN") != b"")
    for options in "-ruNw", "-rNb -U1", "-ruNZ":
        check_but_for_whitespace(demo, diff(folder, options), before, after)


# diff knows no renames, so a file that takes a new name gets new lines, even if it had that name once.
def without_renames(trees):
    since = {}
    for version, tree in enumerate(trees):
        since = {name: since.get(name, version) for name in tree}
        yield {name: [f"{since[name]} {line}" for line in lines] for name, lines in tree.items()}


def check_following_folders(follow, folder, rng):
    trees = list(without_renames(random_history(rng)))
    log, series = folder / "log", b""
    for before, after in zip(trees, trees[1:]):
        write_tree(folder / "old", {name: "".join(lines) for name, lines in before.items()})
        write_tree(folder / "new", {name: "".join(lines) for name, lines in after.items()})
        series += diff(folder, "-ruN", ("old", "new"))
    absolute = diff(folder, "-ruN", (folder / "old", folder / "new"))
    for patch, versions, folders in [
        (diff(folder, "-ruN", ("old", "new")), trees[-2:], 1),
        (diff(folder, "-rN -U0", ("./old/", "./new//")), trees[-2:], 2),
        (absolute, trees[-2:], len(folder.parts) + 1),
        (series, trees, 1),
    ]:
        log.write_bytes(patch)
        check_journeys(follow, log, "forward", versions, folders)
        check_journeys(follow, log, "back", versions[::-1], folders)


# Here lines repeat and look like a patch's own, and files may be empty or lack their last newline.
# Those lines that diff doesn't remove have to go, in order, to those that it doesn't add.
def check_kept_lines(follow, folder, before, after):
    write_tree(folder / "old", before)
    write_tree(folder / "new", after)
    log = folder / "log"
    log.write_bytes(diff(folder, "-ruN", ("old", "new")))
    questions, answers = "", ""
    for name in before:
        old_lines, new_lines = lines_of(before[name]), lines_of(after.get(name, ""))
        formats = "-N --horizon-lines=3 --old-line-format=- --new-line-format=+ --unchanged-line-format=="
        marks = diff(folder, formats, (f"old/{name}", f"new/{name}")).decode()
        old_number = new_number = 0
        for mark in marks:
            old_number += mark != "+"
            new_number += mark != "-"
            if mark == "=":
                assert old_lines[old_number - 1] == new_lines[new_number - 1]
                questions += f"forward {old_number} {name}\n"
                answers += f"line {new_number} of {name}\n"
        assert (old_number, new_number) == (len(old_lines), len(new_lines))
    assert subprocess.check_output([follow, log, "1"], input=questions.encode()).decode() == answers


# diff -N dates a missing file at the epoch, but this one is real.
def check_old_file(demo, folder):
    before, after = {"x": "1\n2\n3\n"}, {"x": "top\n1\n2\nmiddle\n3\n"}
    write_tree(folder / "a", before)
    write_tree(folder / "b", after)
    os.utime(folder / "a/x", (0, 0))
    assert apply(demo, diff(folder, "-rN -U0"), before) == after


# Each check gets an empty folder of its own.
def run_check(check, program, *inputs):
    with tempfile.TemporaryDirectory() as folder:
        check(program, Path(folder), *inputs)


def main(rounds):
    with tempfile.TemporaryDirectory() as scratch:
        demo, follow = Path(scratch, "demo"), Path(scratch, "follow")
        subprocess.run(["stet", "build", "demo/main.stet", "-o", demo], check=True)
        subprocess.run(["stet", "build", "demo/follow.stet", "-o", follow], check=True)
        run_check(check_old_file, demo)
        for seed in range(rounds):
            print("seed", seed, flush=True)
            trees = random_trees(random.Random(seed))
            for check in check_git, check_submodule, check_diff:
                run_check(check, demo, *trees)
            for check in check_line_history, check_remerge:
                run_check(check, demo, random.Random(seed))
            for check in check_following, check_following_folders:
                run_check(check, follow, random.Random(seed))
            run_check(check_kept_lines, follow, *trees)


main(int(sys.argv[1]) if len(sys.argv) > 1 else 60)
