"""Watches a command that writes a tar archive, and sets its speed by reading that in steps."""
import os
import random
import re
import signal
import subprocess
import tarfile
import time
from pathlib import Path

# tar is ahead of the reader by what the pipe and the buffers hold, which is fewer files than this.
LEAD = 200


def make_folder(path, count, size, name="{:06}"):
    """The files' inodes and listing don't follow their names."""
    Path(path).mkdir(parents=True, exist_ok=True)
    for number in random.Random(path).sample(range(count), count):
        Path(path, name.format(number)).write_bytes(b"x" * size)


def let_source_age():
    """Files that were made in the last 30 ms before a process began would be taken for new."""
    time.sleep(0.1)


def watch(command, options=(), step=100):
    """Returns the archive's files, and each report with the least and the most of them that the copy
    may have got past at the time.
    """
    let_source_age()

    # The shell waits for the tool at the start, and for the reader at the end.
    script = f"read go; {command} && exec >/dev/null && cat"
    copy = subprocess.Popen(["sh", "-c", script], stdin=subprocess.PIPE, stdout=subprocess.PIPE,
                            env={**os.environ, "LC_ALL": "C"}, process_group=0)
    with open("reports", "wb") as output:
        tool = subprocess.Popen(
            [os.environ["PROGRAM"], str(copy.pid), "src", "--every", "10ms", *options], stdout=output)
    files, reports, unfinished, least = [], [], b"", 0

    def gather(log):
        nonlocal unfinished
        *whole, unfinished = re.split(rb"\n(?=sh \(\d+\) in )", unfinished + log.read())
        reports.extend((report.decode(), least, len(files) + LEAD) for report in whole)

    def pause(log):
        """A report that's being written may rest on an earlier sample, and so may the next."""
        nonlocal least
        gather(log)
        wanted = len(reports) + 2
        while len(reports) < wanted:
            assert tool.poll() is None, "the tool ended early"
            time.sleep(0.005)
            gather(log)
        least = max(len(files) - 1, 0)

    try:
        with open("reports", "rb") as log:
            pause(log)
            copy.stdin.write(b"\n")
            copy.stdin.flush()
            for member in tarfile.open(fileobj=copy.stdout, mode="r|"):
                if not member.isdir():
                    files.append(member.name)
                    if len(files) % step == 0:
                        pause(log)
            copy.stdout.read()
            copy.stdin.close()
            assert copy.wait(30) == 0 and tool.wait(30) == 0
            gather(log)
    finally:
        tool.kill()
        if copy.poll() is None:
            os.killpg(copy.pid, signal.SIGKILL)

    reports.append((unfinished.decode(), least, len(files)))
    for report, _, most in reports:
        assert sum(counts(report)) == len(files) and counts(report)[0] < most, (most, report)
    return files, reports


def counts(report):
    found = re.search(r"^(\S+) passed, (\S+) current, (\S+) pending, (\S+) unknown$", report, re.M)
    return [int(number.replace(",", "")) for number in found.groups()]


def branches(status, report):
    """Returns the top level's branches that have this status."""
    line = re.search(rf"^  \S {status} +(.*)", report, re.M)
    return line[1].split() if line else []


def during(first, end, reports):
    """Returns the reports for which the copy was surely among the files first..end."""
    found = [report for report, least, most in reports if first <= least and most <= end]
    assert found, (first, end)
    return found
