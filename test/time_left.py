#!/usr/bin/env python3
"""Attaches the built program to a real `tar`, whose speed is set by reading its output slowly, in
trees with far fewer bytes to read than their sizes add up to.
"""
import os
import re
import subprocess
import sys
import time
from pathlib import Path

sys.dont_write_bytecode = True
from piped import let_source_age

MB = 1_000_000
BYTES_PER_SECOND = 2 * MB
SECONDS_IN = {"s": 1, "min": 60, "h": 3600, "days": 86400}


def write(path, size):
    Path(path).parent.mkdir(parents=True, exist_ok=True)
    Path(path).write_bytes(b"x" * size)


def time_ranges(source, tar_option="--sparse", options=(), megabytes=8, speed=BYTES_PER_SECOND):
    """Watches until tar has written that much. Returns the ranges with an upper limit, in seconds."""
    let_source_age()
    copy = subprocess.Popen(["tar", tar_option, "--sort=name", "-cf", "-", source],
                            stdout=subprocess.PIPE)
    with open("reports", "w") as reports:
        tool = subprocess.Popen(
            [os.environ["PROGRAM"], str(copy.pid), source, "--every", "100ms", *options],
            stdout=reports)
    try:
        while os.path.getsize("reports") == 0:
            assert tool.poll() is None, "the tool ended before its first report"
            time.sleep(0.01)
        for _ in range(megabytes * MB // 40_000):
            time.sleep(len(copy.stdout.read(40_000)) / speed)
        copy.kill()
        assert tool.wait(30) == 0
    finally:
        copy.kill()
        tool.kill()

    found = re.findall(r"^Time left +(?:up|([\d.]+) (\w+)) to ([\d.]+) (\w+)$",
                       Path("reports").read_text(), re.M)
    return [(float(low or 0) * SECONDS_IN[low_unit or "s"], float(high) * SECONDS_IN[high_unit])
            for low, low_unit, high, high_unit in found]


def check(source):
    """The source has 48 MB to read, so 20 to 24 s are left. A busy machine only makes that longer."""
    ranges = time_ranges(source)
    assert len(ranges) >= 10, ranges
    assert all(low < 300 and high >= 20 for low, high in ranges), (source, ranges)


for number in range(10):
    write(f"holes/a/{number}", 400_000)
    write(f"holes/c/{number}", 200_000)
write("holes/b/disk.img", 10)
os.truncate("holes/b/disk.img", 100_000 * MB)
write("holes/d/large", 42 * MB)
check("holes")

for number in range(48):
    write(f"links/0/{number:02}", MB)
    for snapshot in range(1, 100):
        os.makedirs(f"links/{snapshot}", exist_ok=True)
        os.link(f"links/0/{number:02}", f"links/{snapshot}/{number:02}")
check("links")

# tar reads the large file once, so 1 to 2 s are left in the last second of a/. With
# --hard-dereference it would be over 41 s. A busy machine stretches all of those times alike.
for number in range(40):
    write(f"twice/a/{number:02}", MB)
write("twice/v/file", 5 * MB)
for number in range(40):
    os.symlink("file", f"twice/v/link{number}")
start = time.monotonic()
low, high = time_ranges("twice", "-h", ["--follows-links"], megabytes=39, speed=5 * MB)[-1]
seconds_for_5_mb = (time.monotonic() - start) * 5 / 39
assert ": 81 files, 245.0 MB\n" in Path("reports").read_text()
assert low <= 2 * seconds_for_5_mb and high >= 41, (low, high, seconds_for_5_mb)
