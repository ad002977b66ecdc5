#!/bin/sh
# Runs the README's examples of a table, and checks that they print what their comments say.
set -eu

mkdir -p tmp
folder=$(mktemp -d tmp/readme.XXXXXX)
trap 'rm -rf "$folder"' EXIT

for heading in '## A table' '### Turning a table'; do
  sed -n "/^$heading/,/^\`\`\`\$/p" README.md |
    sed '1,/^```stet$/d; $d; s|local/nearsort|nearsort|' >"$folder/main.stet"
  sed -n 's|.*Console.print.*  // ||p' "$folder/main.stet" >"$folder/expected"
  test -s "$folder/expected"
  stet run "$folder/main.stet" | diff "$folder/expected" -
done
