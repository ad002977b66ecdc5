#!/bin/sh
# Adds the package to a new program, as a user would, and releases that program.
set -eu

package=$PWD
program=$(mktemp -d)
trap 'rm -rf "$program"' EXIT

stet new "$program" tool empty >/dev/null
cd "$program"
stet add "$package" local/nearsort

# It makes every call, and nothing proves that the indexes in its comparison are in range. Like most
# programs, it has a claim, which isn't about sorting.
cat >src/main.stet <<'END'
import local/nearsort

fn make_each_call(players: [Int], before: fn(Int, Int) -> Bool) {
  var in_place = copy players, plain = copy players, repaired = copy players
  nearsort.sort(edit in_place, before)
  nearsort.sort_plain(edit plain, before)
  nearsort.repair(edit repaired, [0], before)
  Console.print("{in_place} {plain} {repaired} {nearsort.sorted(copy players, before).items}")

  runs = nearsort.count_runs(players, before)
  Console.print("{runs.total()} {nearsort.measure(players, before).inversions}")

  var table = nearsort.Table.new(copy players)
  table.settle(before)
  table.insert(0, table.remove(3))
  table.replace(1, 0)
  table.push(1)
  var column = copy table.rows
  moves = table.settle(before).moves
  moves.rearrange(edit column)
  Console.print("{column} {moves.destination(0)} {table.rows}")

  table.turn((a, b) => before(b, a))
  Console.print("{table.into_list()}")
}

fn score_of(points: Int) -> Int {
  claim result >= 0

  max(points, 0)
}

fn main() {
  scores = Env.args().map(arg => score_of(arg.to_int() else 0))
  make_each_call(List.filled_by(scores.size, player => player), (a, b) => scores[a] > scores[b])
}
END

summary=$(stet release 2>&1) || {
  echo "$summary"
  exit 1
}

# A proof that's done again for a user's comparison may fail, and the user can't mend it. So
# whatever the comparison, the release must have just the program's own claim to prove.
if ! echo "$summary" | grep -q '^Proved  *1 claim,'; then
  echo "$summary"
  echo "A user's release has to prove the package's claims. See the rules in NOTES.md."
  exit 1
fi

test "$(out/main 20 30 20 10)" = "[1, 0, 2, 3] [1, 0, 2, 3] [1, 0, 2, 3] [1, 0, 2, 3]
2 1
[1, 0, 0, 2, 3] 4 [1, 0, 0, 2, 3]
[3, 0, 0, 2, 1]"
