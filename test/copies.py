#!/usr/bin/env python3
"""Attaches the built program to real copies, and checks every report against the order in which
that copier lists the files when it's run again verbosely.

With an argument, the tree has that many files, and the copy runs at full speed.
"""
import os
import random
import re
import signal
import subprocess
import sys
import time

sys.dont_write_bytecode = True
from harness import copying, counts, watching

IS_LARGE = len(sys.argv) > 1
FILE_COUNT = int(sys.argv[1]) if IS_LARGE else 6000

WALK = """
import os
for folder, subfolders, names in os.walk("src"):
    for name in names:
        with open(os.path.join(folder, name), "rb") as file:
            file.read()
            print(file.name)
"""

# The copy, the same copy made to list its files, and the order that has to survive.
COPIES = [
    ("cp -a src dst", "cp -av src dst2 | cut -d\\' -f2", "by inode, depth first"),
    ("tar -cf - src | cat", "tar -cvf /dev/null src", "as listed, depth first"),
    ("tar --sort=name -cf - src | cat", "tar --sort=name -cvf /dev/null src", "by name, depth first"),
    ("mkdir dst3; cp -a src/* dst3", "mkdir dst4; cp -av src/* dst4 | cut -d\\' -f2",
     "top level by name, then by inode, depth first"),
    ("python3 walk.py", "python3 walk.py", "as listed, files before folders"),
]


def make_tree():
    rng = random.Random(1)
    folders = ["src"]
    os.mkdir("src")
    for number in rng.sample(range(10**6), max(FILE_COUNT // 100, 10)):
        parent = "src" if len(folders) < 8 else rng.choice(folders)
        folders.append(f"{parent}/{rng.choice('aBc')}{number}.d")
        os.mkdir(folders[-1])

    paths = {f"{rng.choice(folders)}/{rng.choice('aBc')}{n}" for n in range(FILE_COUNT)}
    for path in rng.sample(sorted(paths), len(paths)):
        with open(path, "wb") as file:
            file.write(b"x" * rng.randrange(1, 2000))
    return paths


def watch(command):
    """Returns the reports. A small copy is let run in bursts, or it would be over too soon."""
    with copying("sh", "-c", f"read go; {command}", stdout=subprocess.DEVNULL) as copy, \
            watching(copy, every="1s" if IS_LARGE else "50ms") as tool:
        copy.resume()
        while not IS_LARGE and copy.poll() is None:
            copy.signal_all(signal.SIGSTOP)
            time.sleep(0.015)
            copy.signal_all(signal.SIGCONT)
            time.sleep(0.0005)
        assert copy.wait() == 0
        return tool.wait_for_end()


def branch_spans(visits):
    """Returns the ranks of the first and last file below each folder, and how many files it has."""
    spans = {}
    for rank, path in enumerate(visits):
        while path := path.rpartition("/")[0]:
            first, _, count = spans.get(f"{path}/", (rank, rank, 0))
            spans[f"{path}/"] = (first, rank, count + 1)
    return spans


def check_branches(report, rank, spans, checked):
    """The copy is in the file of this rank. `checked` gathers the kinds of line that were met."""
    opened = ["src/"]
    for indent, status, names in re.findall(r"^((?:  )+)[✓▶·?] (\w+) +(.*)", report, re.M):
        depth = len(indent) // 2
        checked.add((status, "top" if depth == 1 else "nested"))
        for name in re.findall(r"\S+/", names):
            branch = "".join(opened[:depth]) + name
            first, last, count = spans[branch]
            if status == "finished":
                assert last < rank, (branch, report)
            elif status == "pending":
                assert first > rank, (branch, report)
            elif status == "current":
                passed, total = re.search(r"  (\S+) of (\S+) file", names.replace(",", "")).groups()
                assert first <= rank <= last and int(total) == count, (branch, report)
                assert int(passed) <= rank - first, (branch, report)
                opened[depth:] = [name]


def check(report, visits, ranks, spans, checked):
    """Returns how many files the report calls passed."""
    passed, current, pending, unknown = counts(report)
    assert passed + current + pending + unknown == len(visits), report
    assert "none fits" not in report, report
    if current == 0:
        assert unknown == len(visits), report
        return 0

    # One sample can catch two files, and then the one that's shown may be the earlier.
    if current == 1:
        shown = re.search(r"^(?:Now|Last seen) +(\S+) \(", report, re.M)[1]
        [rank] = [ranks[f"src/{shown}"]] if shown[0] != "…" else [
            at for at, path in enumerate(visits) if path.endswith(shown[1:])]
        assert passed <= rank and pending < len(visits) - rank, report
        check_branches(report, rank, spans, checked)
    return passed


paths = make_tree()
with open("walk.py", "w") as script:
    script.write(WALK)

checked = set()
for command, verbose, order in COPIES[:2] if IS_LARGE else COPIES:
    listing = subprocess.check_output(["sh", "-c", verbose], text=True,
                                      env={**os.environ, "LC_ALL": "C"})
    visits = [path for path in listing.splitlines() if path in paths]
    assert len(visits) == len(paths)
    ranks = {path: rank for rank, path in enumerate(visits)}

    reports = watch(command)
    spans = branch_spans(visits)
    passed = [check(report, visits, ranks, spans, checked) for report in reports]
    print(f"{command}: {len(reports)} reports, and {passed[-1]} of {len(paths)} files passed")
    assert passed == sorted(passed), passed
    assert passed[-1] > len(paths) / 2, reports[-1]
    assert "Ended" in reports[-1], reports[-1]
    assert f"  {order}\n" in reports[-1], reports[-1]

for status in ["finished", "current", "pending"]:
    assert {(status, "top"), (status, "nested")} <= checked, checked
