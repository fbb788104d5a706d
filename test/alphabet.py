#!/usr/bin/env python3
"""Has a real bash under en_US.UTF-8 open drawn names in its order, which must never be dropped."""
import os
import random
import re
import shutil
import subprocess
import sys
from pathlib import Path

sys.dont_write_bytecode = True
from piped import let_source_age

CHARACTERS = [chr(code) for code in [*range(0x20, 0x7f), *range(0xc0, 0x100)] if chr(code) != "/"]
PUNCTUATION = [each for each in CHARACTERS if not each.isalnum() and each != "$"]

# Each of these is spelled in ways that are alike but for case or accents.
SPELLINGS = [each.split() for each in [
    "a A á À â Å ä Ã", "ae AE Ae æ Æ áe aé", "c Ç", "d D ð Ð", "e E é È ê Ë", "o Ö ø Ø õ", "ss sS ß",
    "þ Þ", "1", "2", "$"]]


def drawn_names(rng):
    names = set(CHARACTERS) | {first + rng.choice(CHARACTERS) for first in CHARACTERS}
    for _ in range(25):
        parts = rng.choices(SPELLINGS, weights=[1] * 8 + [3] * 3, k=rng.randint(2, 4))
        for _ in range(12):
            names.add("".join(rng.choice(part) for part in parts))
            marks = [rng.choices(PUNCTUATION, k=rng.choice([0, 0, 1, 2])) for _ in [0, *parts]]
            names.add("".join(["".join(marks[0])] + [
                part[0] + "".join(after) for part, after in zip(parts, marks[1:])]))
    return sorted(names - {".", ".."})


def make_locale():
    command = ["localedef", "-i", "en_US", "-f", "UTF-8", "./en_US.UTF-8"]
    return (os.confstr("CS_GNU_LIBC_VERSION") == "glibc 2.36" and shutil.which("localedef")
            and subprocess.run(command).returncode == 0)


if not make_locale():
    Path(os.environ["SKIP_FILE"]).write_text("it needs glibc 2.36 and the source of its en_US")
    sys.exit()

names = drawn_names(random.Random(1))
os.mkdir("src")
for name in names:
    Path("src", name).touch()
let_source_age()

script = 'shopt -s dotglob; for path in src/*; do read go; exec 3< "$path"; echo "$path"; done; read go'
shell = subprocess.Popen(["bash", "-c", script], stdin=subprocess.PIPE, stdout=subprocess.PIPE, bufsize=0,
                         env={**os.environ, "LOCPATH": os.getcwd(), "LC_ALL": "en_US.UTF-8"})
tool = subprocess.Popen([os.environ["PROGRAM"], str(shell.pid), "src", "--every", "1ms"],
                        stdout=subprocess.PIPE, encoding="utf-8")
try:
    tool.stdout.readline()
    opened = []
    for count in range(1, len(names) + 1):
        shell.stdin.write(b"\n")
        opened.append(shell.stdout.readline().decode().rstrip("\n"))
        row = next(line for line in tool.stdout if re.match(rf"Orders .* {count:,} sighting", line))
        assert "none fits" not in row, opened[-2:]

    # Four orders are alphabetical throughout, and two more at the top level.
    assert "6 of 25 left" in row and "alphabetically" in tool.stdout.readline(), row
finally:
    shell.kill()
    tool.kill()
