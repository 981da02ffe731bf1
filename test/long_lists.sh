#!/bin/sh
# Times long lists of marks, which takes an optimized build.
set -eu

work=$(mktemp -d)
trap 'rm -rf "$work"' EXIT

stet build test/long_lists/main.stet -o "$work/long_lists"
"$work/long_lists"
