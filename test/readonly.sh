#!/bin/sh
# A row that changed without becoming pending would stay out of order, so no such change may compile.
set -eu

mkdir -p tmp
folder=$(mktemp -d tmp/readonly.XXXXXX)
trap 'rm -rf "$folder"' EXIT

for misuse in 'table.rows[0] = 9' 'table.rows.reverse()' 'table = Table { ..table, rows: [9] }'; do
  cat >"$folder/main.stet" <<END
import nearsort { Table }

pub fn misuse(edit table: Table<Int>) { $misuse }
END

  if ! stet check "$folder/main.stet" 2>&1 | grep -q 'error: private-field'; then
    echo "This wasn't refused for changing a private field: $misuse"
    exit 1
  fi
done
