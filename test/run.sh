#!/bin/sh
# Runs the built program on a real folder.
set -e

mkdir -p in/b
printf 12 > in/a
ln -s .. in/b/loop
test "$("$PROGRAM" in)" = "2 files, 2 bytes"
