#!/usr/bin/env python3
"""Kills a real tar, and hands the built program's list of the rest to another."""
import io
import os
import pty
import re
import subprocess
import sys
import tarfile
import time
from pathlib import Path

sys.dont_write_bytecode = True
from harness import copying, counts, make_folder, run_without_copy, watching


def run(source, **streams):
    return run_without_copy(source, "--rest", "--every", "10ms", "--for", "200ms", **streams)


def archived_files(source, entries):
    archive = subprocess.check_output(["tar", "-C", source, "--null", "-T", "-", "-cf", "-"],
                                      input=entries)
    members = tarfile.open(fileobj=io.BytesIO(archive))
    return sorted(os.fsencode(member.name) for member in members if not member.isdir())


def watch_until_killed(file_count):
    """Reads this many files of tar's archive, in steps. Returns the last report and the list."""
    with copying("sh", "-c", "read go; exec tar --sort=name -cf - src") as copy, \
            watching(copy, "--rest") as tool:
        copy.resume()
        files = (member for member in tarfile.open(fileobj=copy.stdout, mode="r|") if member.isfile())
        for number, _ in zip(range(file_count), files):
            if number % 100 == 0:
                tool.wait_for_sample()

        # Once tar sleeps on the full pipe, just one file is open.
        while Path(f"/proc/{copy.pid}/stat").read_text().split()[2] != "S":
            time.sleep(0.005)
        tool.wait_for_sample()
        copy.kill()
        return tool.wait_for_end()[-1], Path("rest").read_bytes()


def tar_is_killed():
    for folder in range(10):
        make_folder(f"src/d{folder}", 1000, 2000, name="{:03}")
    paths = [f"d{folder}/{number:03}".encode() for folder in range(10) for number in range(1000)]

    report, entries = watch_until_killed(4500)
    last_seen = paths.index(re.search(r"^Last seen +(\S+)", report, re.M)[1].encode())
    assert 4500 <= last_seen < 5000, report
    assert entries.split(b"\0") == [*paths[last_seen:5000], *b"d5/ d6/ d7/ d8/ d9/".split(), b""], report

    archived = archived_files("src", entries)
    assert archived == paths[last_seen:] and len(archived) == sum(counts(report)[1:]), report


def odd_names():
    names = [b"-v", b"a.b", b"a/1", b"a0", b"n\nm", b"\xff"]
    os.makedirs("odd/a")
    for name in names:
        Path("odd", os.fsdecode(name)).touch()

    result = run("odd")
    assert (result.returncode, result.stdout) == (0, b"-v\0a.b\0a/\0a0\0n\nm\0\xff\0"), result
    assert archived_files("odd", result.stdout) == names


def reports_go_by_standard_error():
    make_folder("small", 1, 1)
    with open("/dev/full", "wb") as full:
        result = run("small", stderr=full)
    assert (result.returncode, result.stdout) == (1, b""), result

    _, terminal = pty.openpty()
    result = run("small", stdout=terminal)
    assert result.returncode == 0 and b"\x1b" not in result.stderr, result


tar_is_killed()
odd_names()
reports_go_by_standard_error()
