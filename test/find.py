#!/usr/bin/env python3
"""Attaches the built program to a real `find` and a real `tar`, in a source with a large folder."""
import os
import shutil
import subprocess
import sys

sys.dont_write_bytecode = True
from harness import counts, make_folder, skip
from piped import during, watch_archive


def find_keeps_its_order():
    files, reports = watch_archive("find src -type f | tar -cf - -T -", step=250)
    for report, _, _ in reports:
        assert "none fits" not in report, report
    last = reports[-1][0]
    assert "1 of 25 left" in last and "  as find lists, depth first\n" in last, last
    assert counts(last)[0] > len(files) - 1000, last


def tar_drops_it_in_the_large_folder():
    files, reports = watch_archive("tar -cf - src", step=250)
    end = max(at for at, path in enumerate(files) if path.startswith("src/mail/cur/"))

    # Only three orders are named. Six list each folder as tar does, and nothing has parted them yet.
    in_folder = during(0, end, reports)[-1]
    assert "6 of 25 left" in in_folder, in_folder
    assert "  as listed, depth first\n" in reports[-1][0], reports[-1]


def find_sorts_by_all_the_names():
    """Too few files are kept for find to sort them, were it not for the others."""
    files, reports = watch_archive("find src -name '*.tmp' -prune -o -type f -print | tar -cf - -T -",
                                   ["--exclude", "*.tmp"], step=250)
    assert len(files) == 9000 and files == sorted(files, key=lambda path: os.stat(path).st_ino)

    # Only three orders are named. In one folder, find's agrees with the four that go by inode.
    last = reports[-1][0]
    assert ": 9,000 files, " in last and "Orders     5 of 25 left" in last, last
    assert "  by inode, depth first\n" in last, last


# On some kinds of disk, such as tmpfs and NFS, find doesn't sort.
if subprocess.check_output(["stat", "-f", "-c", "%t", "."], text=True).strip() != "ef53":
    skip("it needs ext4")

make_folder("src/mail/cur", 30_000, 1000)
make_folder("src/mail/sent", 3000, 1000)
for number in range(20):
    make_folder(f"src/docs/{number}", 500, 1000)
find_keeps_its_order()
tar_drops_it_in_the_large_folder()

shutil.rmtree("src")
make_folder("src", 9000, 1000)
make_folder("src", 2000, 1000, name="{}.tmp")
find_sorts_by_all_the_names()
