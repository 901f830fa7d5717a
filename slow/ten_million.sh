#!/bin/sh
# Runs test/formats.py on ten million triangles. It takes some minutes, and 3 GB of disk.
# Usage, from the project's top: PROGRAM=$PWD/tmp/meshsum slow/ten_million.sh
set -e
script=$PWD/test/formats.py
folder=$(mktemp -d)
trap 'rm -r "$folder"' EXIT
cd "$folder"
"$script" 2237
