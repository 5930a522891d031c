#!/bin/sh
# Runs test/ranges.py with a reader who pauses for longer than the library would wait by default.
# Run it from the project's top, after `stet build`.
set -e
project=$PWD
folder=$(mktemp -d)
trap 'rm -rf "$folder"' EXIT
cd "$folder"
PAUSE_SECONDS=150 PROGRAM=${PROGRAM:-$project/tmp/main} PORT=${PORT:-8099} "$project/test/ranges.py"
