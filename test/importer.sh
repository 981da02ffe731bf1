#!/bin/sh
# Uses the package as README.md says to, from a program that grants it nothing. Tests inside the
# package can't tell when it comes to need a grant.
set -eu

package=$PWD
work=$(mktemp -d)
trap 'rm -rf "$work"' EXIT

stet new "$work/user" tool empty
cd "$work/user"
stet add "$package" lab/pagepair

awk '/^```/ { inside = ($0 == "```stet"); next } inside' "$package/README.md" > example.txt
awk '/^```/ { inside = ($0 == "```output"); next } inside' "$package/README.md" > shown.txt
cp example.txt src/main.stet
stet run src/main.stet > output.txt
diff shown.txt output.txt

for chart in svg csv_table; do
  sed "s/chart\.text/chart.$chart/" example.txt > src/main.stet
  stet run src/main.stet > output.txt
  grep 'page 3 reads back: true' output.txt
  grep -q 'six spares' output.txt
done
