#!/bin/sh
# Runs the built demo. It has to print README.md's charts exactly, and refuse a bad option.
set -eu

work=$(mktemp -d)
trap 'rm -rf "$work"' EXIT

stet build demo/main.stet -o "$work/demo"

awk '/^```/ { inside = ($0 == "```text"); next } inside' README.md > "$work/shown.txt"
{
  "$work/demo"
  "$work/demo" --pages 64 --page-size 32 --workload-pages 52 --hot-pages 4 --leveling-interval 10
} > "$work/printed.txt"
diff "$work/shown.txt" "$work/printed.txt"

status=0
"$work/demo" --hot-percent 101 > "$work/output.txt" 2> "$work/errors.txt" || status=$?
test "$status" -eq 2
test ! -s "$work/output.txt"
echo 'demo: the hot percentage must be from 0 to 100 (see --help)' | diff - "$work/errors.txt"
