#!/bin/sh
# Runs each of the README's examples, and checks that it prints what its comments say.
set -eu

mkdir -p tmp
folder=$(mktemp -d tmp/readme.XXXXXX)
trap 'rm -rf "$folder"' EXIT

starts=$(grep -n '^```stet$' README.md | cut -d: -f1)
test -n "$starts"
for start in $starts; do
  sed "1,${start}d" README.md | sed '/^```$/,$d; s|local/nearsort|nearsort|' >"$folder/main.stet"
  sed -n 's|.*Console.print.*  // ||p' "$folder/main.stet" >"$folder/expected"
  test -s "$folder/expected"

  # Only the last example reads its arguments.
  stet run "$folder/main.stet" -- 20 30 20 10 >"$folder/printed"
  diff "$folder/expected" "$folder/printed"
done
