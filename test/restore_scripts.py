#!/usr/bin/env python3
"""Attaches the built program to real restore scripts that use files of the source folder for their
own ends. Each reads the files of src/a, src/b and src/c in path order.
"""
import re
import shutil
import signal
import sys
from pathlib import Path

sys.dont_write_bytecode = True
from harness import branches, copying, watching


def make_source(own_files, files_per_folder=4):
    """Returns the paths of the files to copy, in order."""
    shutil.rmtree("src", ignore_errors=True)
    digits = len(str(files_per_folder))
    paths = [f"{folder}/{n + 1:0{digits}}" for folder in "abc" for n in range(files_per_folder)]
    for path, text in {**dict.fromkeys(paths, "data\n"), **own_files}.items():
        Path("src", path).parent.mkdir(parents=True, exist_ok=True)
        Path("src", path).write_text(text)
    return paths


def watch(command, pauses, misses_start=False):
    """The tool attaches in the command's first pause. Returns a report from each pause, and then all
    of the reports.

    With `misses_start`, the tool takes no sample between the first two pauses. For some microseconds
    as it starts, a shell has its script open like any other file (see NOTES.md).
    """
    with copying(*command) as copy:
        copy.wait_for_pause()
        with watching(copy) as tool:
            shown = [tool.fresh_report()]
            if misses_start:
                tool.process.send_signal(signal.SIGSTOP)
            for _ in range(pauses - 1):
                copy.resume()
                copy.wait_for_pause()
                tool.process.send_signal(signal.SIGCONT)
                shown.append(tool.fresh_report())

            copy.resume()
            assert copy.wait(60) == 0
            return shown, tool.wait_for_end()


def check_nothing_passed(report):
    assert "\n0 passed, " in report and "25 of 25 left after 0 sightings" in report, report
    assert "finished" not in report, report


def check_at(path, paths, report):
    """The copy is in this file, and each earlier one has been seen."""
    assert re.search(rf"^(Now|Last seen) +{path} ", report, re.M), report
    assert "none fits" not in report, report
    assert f"\n{paths.index(path)} passed, " in report, report
    earlier = [f"{folder}/" for folder in "abc" if folder < path[0]]
    assert branches("finished", report) == earlier, report


PAUSE = "echo; read go\n"


def reading(paths):
    return "".join(f"{{ {PAUSE} }} 3< src/{path}\n" for path in paths)


def script_is_no_sighting(shell, starts_late):
    """The script pauses twice before it copies. It may only start once the tool has attached."""
    paths = make_source({"tools/restore.sh": ""})
    Path("src/tools/restore.sh").write_text(PAUSE * 2 + reading(paths))
    command = [shell, "src/tools/restore.sh"]
    if starts_late:
        command = ["sh", "-c", PAUSE + " ".join(command)]

    idle = 3 if starts_late else 2
    shown, _ = watch(command, pauses=idle + len(paths), misses_start=starts_late)
    for report in shown[:idle]:
        check_nothing_passed(report)
    for path, report in zip(paths, shown[idle:]):
        check_at(path, paths, report)


def copy_dies_and_script_lives_on(shell):
    paths = make_source({"restore.sh": ""})
    Path("src/restore.sh").write_text(PAUSE + reading(paths[:8]) + PAUSE)
    shown, reports = watch([shell, "src/restore.sh"], pauses=10)
    check_at("b/4", paths, shown[-1])
    check_at("b/4", paths, reports[-1])


def list_of_names_is_no_sighting():
    """The list is read past its heading before the first file, and outlives a copy that dies."""
    paths = make_source({"tools/names": ""})
    Path("src/tools/names").write_text("heading\n" + "".join(f"{path}\n" for path in paths[:8]))
    script = f"""exec 4< src/tools/names; {PAUSE} read heading <&4; {PAUSE}
                 while read path <&4; do {reading(["$path"])} done; {PAUSE}"""
    shown, reports = watch(["sh", "-c", script], pauses=11)
    check_nothing_passed(shown[1])
    for path, report in zip(paths[:8] + ["b/4", "b/4"], shown[2:] + reports[-1:]):
        check_at(path, paths, report)


LOGGER = """
import glob, time
print(flush=True)
input()
for path in sorted(glob.glob("src/[abc]/*")):
    with open(path) as file:
        time.sleep(0.0003)
    with open("src/restore.log", "a") as log:
        log.write(path)
"""


def log_is_no_sighting():
    make_source({"restore.log": ""}, files_per_folder=2000)
    _, reports = watch(["python3", "-c", LOGGER], pauses=1)
    last = reports[-1]
    assert "none fits" not in last and "✓ finished a/" in last, last
    assert not any("restore.log" in report for report in reports)


for shell in ["sh", "bash"]:
    script_is_no_sighting(shell, starts_late=False)
    script_is_no_sighting(shell, starts_late=True)
    copy_dies_and_script_lives_on(shell)
list_of_names_is_no_sighting()
log_is_no_sighting()
