"""What every script here needs: a source, a process that copies it, and the built program watching."""
import codecs
import os
import random
import re
import signal
import subprocess
import sys
import time
from contextlib import contextmanager
from pathlib import Path
from subprocess import PIPE


def skip(reason):
    Path(os.environ["SKIP_FILE"]).write_text(reason)
    sys.exit()


def make_folder(path, count, size, name="{:06}"):
    """The files' inodes and listing don't follow their names."""
    Path(path).mkdir(parents=True, exist_ok=True)
    for number in random.Random(path).sample(range(count), count):
        Path(path, name.format(number)).write_bytes(b"x" * size)


class Process(subprocess.Popen):
    """A script can pause, by printing a line and then reading one, so that a test can go in steps."""

    def wait_for_pause(self):
        line = self.stdout.readline()
        assert line, "the command ended early"
        return line

    def resume(self, line=""):
        self.stdin.write(f"{line}\n".encode())
        self.stdin.flush()

    def signal_all(self, number):
        os.killpg(self.pid, number)


@contextmanager
def running(*command, stdout=PIPE, stderr=None, **variables):
    """Gives a Process. If it outlasts the block, it's killed along with its descendants."""
    with Process(command, stdin=PIPE, stdout=stdout, stderr=stderr, process_group=0,
                 env={**os.environ, "LC_ALL": "C", **variables}) as process:
        try:
            yield process
        finally:
            if process.poll() is None:
                process.signal_all(signal.SIGKILL)


def copying(*command, **settings):
    """Runs a command that's to be watched. Files from the last 30 ms would be taken for new."""
    time.sleep(0.1)
    return running(*command, **settings)


class Tool:
    """The built program, while it watches a copy."""

    def __init__(self, process, log, copy):
        self.process = process
        self._log = log
        self._decoder = codecs.getincrementaldecoder("utf-8")()
        self._title = re.compile(rf"^(?=\S+ \({copy.pid}\) in )", re.M)
        self._whole, self._last = [], ""

    def reports(self):
        """Returns all of them so far. Until the tool ends, the last may be half written."""
        self._last += self._decoder.decode(self._log.read())
        begun = self._title.split(self._last)[1:]
        if not begun:
            return []
        self._whole += begun[:-1]
        self._last = begun[-1]
        return [*self._whole, self._last]

    def wait_until(self, is_there):
        """`is_there` is given the reports so far."""
        while not is_there(self.reports()):
            assert self.process.poll() is None, "the tool ended early"
            time.sleep(0.005)

    def wait_for_sample(self):
        """Returns the number of the first report that surely rests on a sample taken after this call.
        That's the next but one, since the sample for the next may have been taken already.
        """
        fresh = len(self.reports()) + 1
        self.wait_until(lambda reports: len(reports) > fresh)
        return fresh

    def fresh_report(self):
        """Returns a whole report that shows the copy as it is now."""
        fresh = self.wait_for_sample()
        self.wait_until(lambda reports: len(reports) > fresh + 1)
        return self.reports()[fresh]

    def wait_for_end(self):
        """The tool has to end once the copy has. Returns all of its reports."""
        assert self.process.wait(30) == 0
        return self.reports()


@contextmanager
def watching(copy, *options, source="src", every="10ms"):
    """Gives a Tool that has begun its first report. The list of `--rest` goes to the file "rest"."""
    command = [os.environ["PROGRAM"], str(copy.pid), source, "--every", every, *options]
    with open("reports", "wb") as output, open("rest", "wb") as rest, open("reports", "rb") as log:
        streams = {"stdout": rest, "stderr": output} if "--rest" in options else {"stdout": output}
        with running(*command, **streams) as process:
            tool = Tool(process, log, copy)
            tool.wait_until(lambda reports: reports)
            yield tool


def run_without_copy(source, *options, stdout=PIPE, stderr=PIPE, text=False):
    """Runs the tool to its end on this script, which opens nothing. The options need a `--for`."""
    return subprocess.run([os.environ["PROGRAM"], str(os.getpid()), source, *options],
                          stdout=stdout, stderr=stderr, text=text)


def counts(report):
    """Returns how many files are passed, current, pending and unknown."""
    found = re.search(r"^(\S+) passed, (\S+) current, (\S+) pending, (\S+) unknown$", report, re.M)
    return [int(number.replace(",", "")) for number in found.groups()]


def branches(status, report):
    """Returns the top level's branches that have this status."""
    line = re.search(rf"^  \S {status} +(.*)", report, re.M)
    return line[1].split() if line else []
