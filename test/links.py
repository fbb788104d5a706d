#!/usr/bin/env python3
"""Attaches the built program to a real `tar`, in sources that have a link to a folder."""
import os
import re
import shutil
import sys

sys.dont_write_bytecode = True
from harness import branches, counts, make_folder
from piped import during, watch_archive

FOLLOW = ["--follows-links"]


def link_to_the_last_branch():
    _, reports = watch_archive("tar -h --sort=name --hard-dereference -cf - src", FOLLOW)
    for report in during(0, 3000, reports):
        assert counts(report)[0] == 0 and "finished" not in report, report

    # 2026-11/ begins at 6000, and it takes a sighting there to show that tar has left 2026-10/.
    for report in during(6200, 9000, reports):
        assert branches("finished", report) == ["0-latest/", "2026-10/"], report
        assert branches("pending", report) == ["2026-12/"], report
        assert re.search(r"^Time left +.*to [\d.]+ \w+$", report, re.M), report
    for report, _, _ in reports:
        assert ": 12,000 files, 24.0 MB\n" in report, report
        assert "2026-12/" not in branches("finished", report), report
    assert "  by name, depth first\n" in reports[-1][0], reports[-1]


def link_that_is_not_followed():
    _, reports = watch_archive("tar --sort=name -cf - src")
    assert ": 9,001 files, 18.0 MB\n" in reports[-1][0], reports[-1]
    assert any("\nNow        2026-12/" in report for report, _, _ in reports)


def link_that_is_left_out():
    _, reports = watch_archive("tar -h --sort=name --exclude=0-latest -cf - src",
                               [*FOLLOW, "--exclude", "0-latest"])
    last = reports[-1][0]
    assert ": 9,000 files, " in last and "\nLeft out   1 folder, 0 files\n" in last, last
    assert any("\nNow        2026-12/" in report for report, _, _ in reports)


def link_to_what_is_left_out():
    files, reports = watch_archive("tar -h --sort=name --exclude=2026-12 -cf - src",
                                   [*FOLLOW, "--exclude", "2026-12"])
    assert sum(path.startswith("src/0-latest/") for path in files) == 3000
    for report, _, _ in reports:
        assert ": 9,000 files, " in report and "which is left out" not in report, report
    assert branches("finished", reports[-1][0]) == ["0-latest/", "2026-10/"], reports[-1]


def link_to_a_folder_outside():
    _, reports = watch_archive("tar -h --sort=name -cf - src", FOLLOW, step=20)
    for report in during(0, 500, reports):
        assert counts(report)[0] == 0, report
    last = reports[-1][0]
    assert ": 1,000 files, " in last and branches("finished", last) == ["a/"], last


for month in [10, 11, 12]:
    make_folder(f"src/2026-{month}", 3000, 2000)
os.symlink("2026-12", "src/0-latest")
link_to_the_last_branch()
link_that_is_not_followed()
link_that_is_left_out()
link_to_what_is_left_out()

shutil.rmtree("src")
make_folder("src/b", 500, 2000)
make_folder("outside", 500, 2000)
os.symlink("../outside", "src/a")
link_to_a_folder_outside()
