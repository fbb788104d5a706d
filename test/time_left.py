#!/usr/bin/env python3
"""Attaches the built program to a real `tar`, whose speed is set by reading its output slowly, in
trees with far fewer bytes to read than their sizes add up to.
"""
import os
import re
import sys
import time
from pathlib import Path

sys.dont_write_bytecode = True
from harness import copying, watching

MB = 1_000_000
BYTES_PER_SECOND = 2 * MB
SECONDS_IN = {"s": 1, "min": 60, "h": 3600, "days": 86400}


def write(path, size):
    Path(path).parent.mkdir(parents=True, exist_ok=True)
    Path(path).write_bytes(b"x" * size)


def watch(source, tar_option="--sparse", options=(), megabytes=8, speed=BYTES_PER_SECOND):
    """Returns the reports as one text, once tar has written that much."""
    with copying("tar", tar_option, "--sort=name", "-cf", "-", source) as copy, \
            watching(copy, *options, source=source, every="100ms") as tool:
        for _ in range(megabytes * MB // 40_000):
            time.sleep(len(copy.stdout.read(40_000)) / speed)
        copy.kill()
        return "".join(tool.wait_for_end())


def time_ranges(text):
    """Returns the ranges that have an upper limit, in seconds."""
    found = re.findall(r"^Time left +(?:up|([\d.]+) (\w+)) to ([\d.]+) (\w+)$", text, re.M)
    return [(float(low or 0) * SECONDS_IN[low_unit or "s"], float(high) * SECONDS_IN[high_unit])
            for low, low_unit, high, high_unit in found]


def check(source):
    """The source has 48 MB to read, so 20 to 24 s are left. A busy machine only makes that longer."""
    ranges = time_ranges(watch(source))
    assert len(ranges) >= 10, ranges
    assert all(low < 300 and high >= 20 for low, high in ranges), (source, ranges)


for number in range(10):
    write(f"holes/a/{number}", 400_000)
    write(f"holes/c/{number}", 200_000)
write("holes/b/disk.img", 10)
os.truncate("holes/b/disk.img", 100_000 * MB)
write("holes/d/large", 42 * MB)
check("holes")

for number in range(48):
    write(f"links/0/{number:02}", MB)
    for snapshot in range(1, 100):
        os.makedirs(f"links/{snapshot}", exist_ok=True)
        os.link(f"links/0/{number:02}", f"links/{snapshot}/{number:02}")
check("links")

# tar reads the large file once, so 1 to 2 s are left in the last second of a/. With
# --hard-dereference it would be over 41 s. A busy machine stretches all of those times alike.
for number in range(40):
    write(f"twice/a/{number:02}", MB)
write("twice/v/file", 5 * MB)
for number in range(40):
    os.symlink("file", f"twice/v/link{number}")
start = time.monotonic()
text = watch("twice", "-h", ["--follows-links"], megabytes=39, speed=5 * MB)
seconds_for_5_mb = (time.monotonic() - start) * 5 / 39
low, high = time_ranges(text)[-1]
assert ": 81 files, 245.0 MB\n" in text
assert low <= 2 * seconds_for_5_mb and high >= 41, (low, high, seconds_for_5_mb)
