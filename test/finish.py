#!/usr/bin/env python3
"""Watches a real cp and tar, kills them, and finishes their copies as README.md says.

With an argument, the files that cp copies are ten times as large.
"""
import os
import shutil
import signal
import subprocess
import sys
import time
from pathlib import Path

sys.dont_write_bytecode = True
from harness import copying, counts, make_folder, running, watching

SCALE = 10 if len(sys.argv) > 1 else 1


def finish():
    subprocess.run("tar -C src --null -T rest -cf - | tar -C dst -xpf -", shell=True, check=True)


def start_afresh():
    for folder in ["src", "dst"]:
        shutil.rmtree(folder, ignore_errors=True)
        os.mkdir(folder)


def run_until(copy, is_there):
    """Lets the copy run in bursts, and leaves it stopped."""
    while not is_there():
        assert copy.poll() is None, "the copy ended early"
        copy.send_signal(signal.SIGCONT)
        time.sleep(0.001)
        copy.send_signal(signal.SIGSTOP)


def index_is_replaced(frees_early_inode):
    start_afresh()
    Path("src/spare").touch()
    make_folder("src", 10_240, 2000 * SCALE, name="a{}")
    Path("src/index").write_bytes(b"x" * 100_000_000 * SCALE)
    make_folder("src", 20_480, 2000 * SCALE, name="z{}")
    os.rename("src/spare", "spare")

    with copying("cp", "-aT", "src", "dst") as copy:
        run_until(copy, lambda: len(os.listdir("dst")) >= 100)
        if frees_early_inode:
            os.remove("spare")
        shutil.copy2("src/index", "src/saved")
        os.rename("src/saved", "src/index")
        with watching(copy, "--rest") as tool:
            run_until(copy, lambda: os.path.exists("dst/index"))
            tool.wait_for_sample()
            copy.kill()
            last = tool.wait_for_end()[-1]

    assert "1 file is newer than the process" in last and "none fits" not in last, last
    assert counts(last)[0] < len(os.listdir("dst")), last
    finish()
    subprocess.run(["diff", "-rq", "src", "dst"], check=True)


def links_are_put_off():
    start_afresh()
    links = [f"d{folder:02}/link" for folder in range(30)]
    for link in links:
        make_folder(f"src/{os.path.dirname(link)}", 100, 2000, name="{:05}")
        os.symlink("../d00/00000", f"src/{link}")

    with copying("tar", "-C", "src", "-cf", "-", ".") as copy, \
            running("tar", "-C", "dst", "-xpf", "-") as unpacker, \
            watching(copy, "--rest") as tool:
        for _ in range(30):
            unpacker.stdin.write(copy.stdout.read(128_000))
            unpacker.stdin.flush()
            tool.wait_for_sample()
        unpacker.kill()
        copy.kill()
        last = tool.wait_for_end()[-1]

    assert counts(last)[0] > 1000, last
    assert any(Path("dst", link).is_file() and not Path("dst", link).is_symlink() for link in links)
    finish()
    assert [os.readlink(f"dst/{link}") for link in links] == ["../d00/00000"] * 30


def target_is_in_the_source():
    start_afresh()
    make_folder("src/old", 50_000, 200, name="x{}")

    script = "read go; cp -a src/old src/new; echo; read go; exec 3< src/new/x0; echo; read go"
    with copying("sh", "-c", script) as copy, watching(copy, "--rest", "--only", "old") as tool:
        for warning in [None, "the copy opened new/x0, which is left out"]:
            copy.resume()
            copy.wait_for_pause()
            report = tool.fresh_report()
            text = "".join(tool.reports())
            assert warning in text if warning else "which is left out" not in text, report
        copy.kill()
        tool.wait_for_end()


index_is_replaced(frees_early_inode=False)
index_is_replaced(frees_early_inode=True)
links_are_put_off()
target_is_in_the_source()
