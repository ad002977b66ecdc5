#!/bin/sh
# Adds the package to a new program, as a user would, and releases that program.
set -eu

package=$PWD
program=$(mktemp -d)
trap 'rm -rf "$program"' EXIT

stet new "$program" tool empty >/dev/null
cd "$program"
stet add "$package" local/nearsort

# It makes every call, and nothing proves that the indexes in its comparison are in range.
cat >src/main.stet <<'END'
import local/nearsort

fn main() {
  scores = Env.args().map(arg => arg.to_int() else 0)
  players = List.filled_by(scores.size, player => player)
  var in_place = copy players, plain = copy players, repaired = copy players
  nearsort.sort(edit in_place, (a, b) => scores[a] > scores[b])
  nearsort.sort_plain(edit plain, (a, b) => scores[a] > scores[b])
  nearsort.repair(edit repaired, [0], (a, b) => scores[a] > scores[b])
  result = nearsort.sorted(players, (a, b) => scores[a] > scores[b])
  Console.print("{in_place} {plain} {repaired} {result.items}")

  runs = nearsort.count_runs(players, (a, b) => scores[a] > scores[b])
  disorder = nearsort.measure(players, (a, b) => scores[a] > scores[b])
  Console.print("{runs.total()} {disorder.inversions}")
}
END

summary=$(stet release 2>&1) || {
  echo "$summary"
  exit 1
}

# A proof that's done again for a user's comparison may fail, and the user can't mend it. This
# program claims nothing, so whatever its comparison, its release must have nothing to prove.
if echo "$summary" | grep '^Proved'; then
  echo "A user's release has to prove the package's claims. See the rules in NOTES.md."
  exit 1
fi

test "$(out/main 20 30 20 10)" = "[1, 0, 2, 3] [1, 0, 2, 3] [1, 0, 2, 3] [1, 0, 2, 3]
2 1"
