#!/bin/sh
# Runs the README's example of a table, and checks that it prints what its comments say.
set -eu

mkdir -p tmp
folder=$(mktemp -d tmp/readme.XXXXXX)
trap 'rm -rf "$folder"' EXIT

sed -n '/^## A table/,/^```$/p' README.md |
  sed '1,/^```stet$/d; $d; s|local/nearsort|nearsort|' >"$folder/main.stet"
sed -n 's|.*Console.print.*  // ||p' "$folder/main.stet" >"$folder/expected"
test -s "$folder/expected"
stet run "$folder/main.stet" | diff "$folder/expected" -
