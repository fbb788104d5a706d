#!/bin/sh
# Watches cp and tar go through a million files. It takes some minutes and 12 GB of disk.
# PROGRAM is the built program's absolute path.
set -e

copies=$(cd "$(dirname "$0")/../test" && pwd)/copies.py
folder=$(mktemp -d)
trap 'rm -rf "$folder"' EXIT
cd "$folder"
python3 "$copies" 1000000
