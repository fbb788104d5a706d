#!/usr/bin/env python3
"""Attaches the built program to real restore scripts that use files of the source folder for their
own ends. Each reads the files of src/a, src/b and src/c in path order.
"""
import os
import re
import shutil
import subprocess
import time
from pathlib import Path


def make_source(own_files, files_per_folder=4):
    """Returns the paths of the files to copy, in order."""
    shutil.rmtree("src", ignore_errors=True)
    digits = len(str(files_per_folder))
    paths = [f"{folder}/{n + 1:0{digits}}" for folder in "abc" for n in range(files_per_folder)]
    for path, text in {**dict.fromkeys(paths, "data\n"), **own_files}.items():
        Path("src", path).parent.mkdir(parents=True, exist_ok=True)
        Path("src", path).write_text(text)
    return paths


def reports():
    return re.split(r"^\S+ \(\d+\) in .*\n", Path("reports").read_text(), flags=re.M)[1:]


def watch(command, pauses):
    """The command prints a line at each of its pauses, and goes on when it's sent one. The tool
    attaches in the first. Returns a report from each pause, and the last report.
    """
    copy = subprocess.Popen(command, stdin=subprocess.PIPE, stdout=subprocess.PIPE, bufsize=0)
    tool = None
    try:
        shown = []
        for _ in range(pauses):
            assert copy.stdout.readline(), "the command ended early"
            if tool is None:
                with open("reports", "w") as output:
                    tool = subprocess.Popen(
                        [os.environ["PROGRAM"], str(copy.pid), "src", "--every", "10ms"],
                        stdout=output)

            # The next report may rest on an earlier sample, and the newest may be half written.
            wanted = len(reports()) + 1
            while len(reports()) < wanted + 2:
                assert tool.poll() is None, "the tool ended early"
                time.sleep(0.01)
            shown.append(reports()[wanted])
            copy.stdin.write(b"\n")

        assert copy.wait(60) == 0 and tool.wait(30) == 0
        return shown, reports()[-1]
    finally:
        copy.kill()
        if tool:
            tool.kill()


LOGGER = """
import glob, time
print(flush=True)
input()
for path in sorted(glob.glob("src/[abc]/*")):
    with open(path) as file:
        time.sleep(0.0003)
    with open("src/restore.log", "a") as log:
        log.write(path)
"""


def log_is_no_sighting():
    make_source({"restore.log": ""}, files_per_folder=2000)
    _, last = watch(["python3", "-c", LOGGER], pauses=1)
    assert "none fits" not in last and "✓ finished a/" in last, last
    assert not any("restore.log" in report for report in reports())


log_is_no_sighting()
