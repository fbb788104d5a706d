#!/bin/sh
# Runs test/finish.py with an index of 1 GB. It takes 5 GB of disk.
# PROGRAM is the built program's absolute path.
set -e

finish=$(cd "$(dirname "$0")/../test" && pwd)/finish.py
folder=$(mktemp -d)
trap 'rm -rf "$folder"' EXIT
cd "$folder"
python3 "$finish" large
