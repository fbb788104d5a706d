#!/usr/bin/env python3
"""Attaches the built program to real copies that take only part of the source."""
import re
import sys
from pathlib import Path

sys.dont_write_bytecode = True
from harness import copying, counts, make_folder, run_without_copy, watching
from piped import during, watch_archive


def run(*options):
    return run_without_copy("src", "--for", "10ms", *options, text=True)


def check_part(report, total, left_out):
    assert f": {total}" in report.partition("\n")[0], report
    assert f"\nLeft out   {left_out}\n" in report, report


def tar_with_exclusions():
    patterns = ["cache", "*.tmp", "video"]
    _, reports = watch_archive(
        "tar --sort=name --exclude=cache --exclude='*.tmp' --exclude=video -cf - src",
        [f"--exclude={pattern}" for pattern in patterns])
    for report, _, _ in reports:
        check_part(report, "5,000 files, 10.0 MB", "3 folders, 500 files")
        assert not re.search("cache/|video/|Warning", report), report

    # mail/cur/ begins at 2000, and it takes a sighting there to show that tar has left docs/.
    for report in during(2200, 5000, reports):
        assert "\n  ✓ finished docs/ (part)\n  ▶ current  mail/ (part)  " in report, report
        assert re.search(r"^    ▶ current  cur/  \d", report, re.M), report

    Path("patterns").write_text("\n".join(["# docs", "", *patterns]))
    check_part(run("--exclude-from", "patterns").stdout, "5,000 files, 10.0 MB", "3 folders, 500 files")


def one_pattern_at_a_time():
    for pattern, total, left_out in [
        ("/cache", "6,520", "1 folder"),
        ("./cache", "6,520", "1 folder"),
        ("cache/", "5,520", "2 folders"),
        ("mail/cache", "35,520", "1 folder"),
        ("/*/c??", "33,520", "1 folder"),
        ("*.tmp/", "36,520", "0 folders"),
        ("/*.tmp", "36,520", "0 folders"),
        ("ache", "36,520", "0 folders"),
        ("Cache", "36,520", "0 folders"),
        ("*", "0", "4 folders"),
    ]:
        check_part(run("--exclude", pattern).stdout, f"{total} files", f"{left_out}, 0 files")


def tar_with_paths():
    paths = ["mail/cur", "docs", "mail/cache"]
    _, reports = watch_archive(f"tar -C src -cf - {' '.join(paths)}",
                               [f"--only={path}" for path in paths])
    for report, _, _ in reports:
        check_part(report, "6,500 files, 13.0 MB", "2 folders, 0 files")
        assert " of 29 left " in report and not re.search(r"\(part\)|Warning", report), report
        if " 0 sightings" not in report:
            assert "  paths as given, then as listed, depth first\n" in report, report
    for report in during(3000, 5500, reports):
        assert not re.search("finished.* mail/", report), report

    report = run("--only", "./docs/", "--exclude", "*.tmp").stdout
    check_part(report, "2,000 files", "3 folders, 500 files")
    assert " of 25 left " in report, report


def reports_while_opening(first, later):
    """A shell has `first` open as the tool attaches. Returns a report for each of the later paths."""
    script = f"exec 3< {first}; echo; while read path; do exec 3< src/$path; echo; done"
    with copying("sh", "-c", script) as shell:
        shell.wait_for_pause()
        with watching(shell, "--exclude", "*.tmp", "--exclude", "cache") as tool:
            shown = []
            for path in later:
                shell.resume(path)
                shell.wait_for_pause()
                shown.append(tool.fresh_report())
            return shown


def left_out_files_are_opened():
    shown = reports_while_opening("/dev/null", ["docs/f1.tmp", "cache/f1", "docs/f1"])
    for report, sightings in zip(shown, [0, 0, 1]):
        assert f" after {sightings} sighting" in report and counts(report)[1] == sightings, report
        assert re.findall("the copy opened.*", report) == [
            "the copy opened docs/f1.tmp, which is left out"], report

    for report in reports_while_opening("src/docs/f1.tmp", ["cache", "docs/f1", "docs/f1.tmp"]):
        assert "the copy opened" not in report, report


def wrong_options():
    for options in [
        ["--exclude", ""],
        ["--exclude", "*.[oa]"],
        ["--exclude", "**/cache"],
        ["--exclude", "a\\b"],
        ["--exclude-from", "missing"],
        ["--only", "nothing"],
        ["--only", "."],
        ["--only", "/mail"],
        ["--only", "mail/../docs"],
        ["--only", "mail", "--only", "mail/cur"],
    ]:
        result = run(*options)
        assert result.returncode == 2 and result.stdout == "", (options, result)
        assert (options[-1] or '""') in result.stderr, (options, result)


for folder, count in [("cache", 30_000), ("docs", 2000), ("mail/cur", 3000), ("mail/cache", 1000)]:
    make_folder(f"src/{folder}", count, 2000, name="f{}")
make_folder("src/docs", 500, 2000, name="f{}.tmp")
make_folder("src/video", 20, 10_000_000, name="f{}")
assert ": 36,520 files, 273.0 MB\n" in run().stdout

tar_with_exclusions()
one_pattern_at_a_time()
tar_with_paths()
left_out_files_are_opened()
wrong_options()
