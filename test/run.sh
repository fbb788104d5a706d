#!/bin/sh
# Attaches the built program to this shell, which holds a file with an odd name open.
set -e

odd=$(printf 'odd\377\033name')
mkdir -p in/b
printf 12 > in/a
printf 345 > "in/b/$odd"
ln -s .. in/b/loop
mkfifo in/pipe
ln -s in link

exec 3< "in/b/$odd"
"$PROGRAM" $$ link --for 100ms > out
cat out
grep -q ': 4 files, 5 B$' out
grep -qx '0 passed, 1 current, 0 pending, 3 unknown' out
grep -qx 'Now        b/odd��name (3 B)' out
