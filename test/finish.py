#!/usr/bin/env python3
"""Watches a real cp and tar, kills them, and finishes their copies as README.md says.

With an argument, the files that cp copies are ten times as large.
"""
import os
import shutil
import signal
import subprocess
import sys
import time
from contextlib import contextmanager
from pathlib import Path

sys.dont_write_bytecode = True
from piped import counts, let_source_age, make_folder

SCALE = 10 if len(sys.argv) > 1 else 1


def reports():
    return Path("reports").read_text(errors="replace").split(f" in {os.path.realpath('src')}: ")[1:]


@contextmanager
def started(*command, **streams):
    with subprocess.Popen(command, **streams) as process:
        try:
            yield process
        finally:
            process.kill()


@contextmanager
def watching(copy, *options):
    """Gives a function that waits for a fresh sample. The copy has to end inside the block."""
    command = [os.environ["PROGRAM"], str(copy.pid), "src", "--every", "10ms", "--rest", *options]
    with open("rest", "w") as rest, open("reports", "w") as log, \
            started(*command, stdout=rest, stderr=log) as tool:

        def wait_for_sample():
            wanted = len(reports()) + 2
            while len(reports()) < wanted:
                assert tool.poll() is None, "the tool ended early"
                time.sleep(0.005)

        wait_for_sample()
        yield wait_for_sample
        assert tool.wait(30) == 0


def finish():
    subprocess.run("tar -C src --null -T rest -cf - | tar -C dst -xpf -", shell=True, check=True)


def start_afresh():
    for folder in ["src", "dst"]:
        shutil.rmtree(folder, ignore_errors=True)
        os.mkdir(folder)


def run_until(copy, is_there):
    """Lets the copy run in bursts, and leaves it stopped."""
    while not is_there():
        assert copy.poll() is None, "the copy ended early"
        copy.send_signal(signal.SIGCONT)
        time.sleep(0.001)
        copy.send_signal(signal.SIGSTOP)


def index_is_replaced(frees_early_inode):
    start_afresh()
    Path("src/spare").touch()
    make_folder("src", 10_240, 2000 * SCALE, name="a{}")
    Path("src/index").write_bytes(b"x" * 100_000_000 * SCALE)
    make_folder("src", 20_480, 2000 * SCALE, name="z{}")
    os.rename("src/spare", "spare")
    let_source_age()

    with started("cp", "-aT", "src", "dst") as copy:
        run_until(copy, lambda: len(os.listdir("dst")) >= 100)
        if frees_early_inode:
            os.remove("spare")
        shutil.copy2("src/index", "src/saved")
        os.rename("src/saved", "src/index")
        with watching(copy) as wait_for_sample:
            run_until(copy, lambda: os.path.exists("dst/index"))
            wait_for_sample()
            copy.kill()

    last = reports()[-1]
    assert "1 file is newer than the process" in last and "none fits" not in last, last
    assert counts(last)[0] < len(os.listdir("dst")), last
    finish()
    subprocess.run(["diff", "-rq", "src", "dst"], check=True)


def links_are_put_off():
    start_afresh()
    links = [f"d{folder:02}/link" for folder in range(30)]
    for link in links:
        make_folder(f"src/{os.path.dirname(link)}", 100, 2000, name="{:05}")
        os.symlink("../d00/00000", f"src/{link}")
    let_source_age()

    with started("tar", "-C", "src", "-cf", "-", ".", stdout=subprocess.PIPE) as copy, \
            started("tar", "-C", "dst", "-xpf", "-", stdin=subprocess.PIPE) as unpacker, \
            watching(copy) as wait_for_sample:
        for _ in range(30):
            unpacker.stdin.write(copy.stdout.read(128_000))
            unpacker.stdin.flush()
            wait_for_sample()
        unpacker.kill()
        copy.kill()

    assert counts(reports()[-1])[0] > 1000, reports()[-1]
    assert any(Path("dst", link).is_file() and not Path("dst", link).is_symlink() for link in links)
    finish()
    assert [os.readlink(f"dst/{link}") for link in links] == ["../d00/00000"] * 30


def target_is_in_the_source():
    start_afresh()
    make_folder("src/old", 50_000, 200, name="x{}")
    let_source_age()

    script = "read go; cp -a src/old src/new; echo; read go; exec 3< src/new/x0; echo; read go"
    with started("sh", "-c", script, stdin=subprocess.PIPE, stdout=subprocess.PIPE, bufsize=0) as copy, \
            watching(copy, "--only", "old") as wait_for_sample:
        for warning in [None, "the copy opened new/x0, which is left out"]:
            copy.stdin.write(b"\n")
            copy.stdout.readline()
            wait_for_sample()
            text = Path("reports").read_text(errors="replace")
            assert warning in text if warning else "which is left out" not in text, reports()[-2]
        copy.kill()


index_is_replaced(frees_early_inode=False)
index_is_replaced(frees_early_inode=True)
links_are_put_off()
target_is_in_the_source()
