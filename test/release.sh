#!/bin/sh
# Adds the package to a new program, as a user would, and releases that program.
set -eu

package=$PWD
program=$(mktemp -d)
trap 'rm -rf "$program"' EXIT

stet new "$program" tool empty >/dev/null
cd "$program"
stet add "$package" local/nearsort

# Nothing proves that the indexes in this comparison are in range.
cat >src/main.stet <<'END'
import local/nearsort

fn main() {
  scores = Env.args().map(arg => arg.to_int() else 0)
  var players = List.filled_by(scores.size, player => player)
  nearsort.sort(edit players, (a, b) => scores[a] > scores[b])
  Console.print("{players}")
}
END

stet release
test "$(out/main 20 30 20 10)" = "[1, 0, 2, 3]"
