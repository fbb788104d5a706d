#!/usr/bin/env python3
"""Has a real bash under en_US.UTF-8 open drawn names in its order, which must never be dropped."""
import os
import random
import re
import shutil
import subprocess
import sys
from pathlib import Path

sys.dont_write_bytecode = True
from harness import copying, skip, watching

CHARACTERS = [chr(code) for code in [*range(0x20, 0x7f), *range(0xc0, 0x100)] if chr(code) != "/"]
PUNCTUATION = [each for each in CHARACTERS if not each.isalnum() and each != "$"]

# Each of these is spelled in ways that are alike but for case or accents.
SPELLINGS = [each.split() for each in [
    "a A á À â Å ä Ã", "ae AE Ae æ Æ áe aé", "c Ç", "d D ð Ð", "e E é È ê Ë", "o Ö ø Ø õ", "ss sS ß",
    "þ Þ", "1", "2", "$"]]


def drawn_names(rng):
    names = set(CHARACTERS) | {first + rng.choice(CHARACTERS) for first in CHARACTERS}
    for _ in range(25):
        parts = rng.choices(SPELLINGS, weights=[1] * 8 + [3] * 3, k=rng.randint(2, 4))
        for _ in range(12):
            names.add("".join(rng.choice(part) for part in parts))
            marks = [rng.choices(PUNCTUATION, k=rng.choice([0, 0, 1, 2])) for _ in [0, *parts]]
            names.add("".join(["".join(marks[0])] + [
                part[0] + "".join(after) for part, after in zip(parts, marks[1:])]))
    return sorted(names - {".", ".."})


def make_locale():
    command = ["localedef", "-i", "en_US", "-f", "UTF-8", "./en_US.UTF-8"]
    return (os.confstr("CS_GNU_LIBC_VERSION") == "glibc 2.36" and shutil.which("localedef")
            and subprocess.run(command).returncode == 0)


if not make_locale():
    skip("it needs glibc 2.36 and the source of its en_US")

names = drawn_names(random.Random(1))
os.mkdir("src")
for name in names:
    Path("src", name).touch()

script = 'shopt -s dotglob; for path in src/*; do read go; exec 3< "$path"; echo "$path"; done; read go'
with copying("bash", "-c", script, LOCPATH=os.getcwd(), LC_ALL="en_US.UTF-8") as shell, \
        watching(shell, every="1ms") as tool:
    opened = []
    for count in range(1, len(names) + 1):
        shell.resume()
        opened.append(shell.wait_for_pause().decode().rstrip("\n"))
        tool.wait_until(lambda reports: re.search(rf"^Orders .* {count:,} sighting", reports[-1], re.M))
        assert "none fits" not in tool.reports()[-1], opened[-2:]

    # Four orders are alphabetical throughout, and two more at the top level.
    report = tool.fresh_report()
    assert re.search(r"^Orders +6 of 25 left.*\n.*alphabetically", report, re.M), report
