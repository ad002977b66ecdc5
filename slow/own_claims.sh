#!/bin/sh
# Releases programs whose claims rely on the package's, so that those are proved again for a
# comparison that might panic. Each takes a minute or two. Run it from the package's top.
set -eu

package=$PWD
program=$(mktemp -d)
trap 'rm -rf "$program"' EXIT

stet new "$program" tool empty >/dev/null
cd "$program"
stet add "$package" local/nearsort

release() {
  cat >src/main.stet <<END
import local/nearsort

fn rank(edit table: nearsort.Table<Int>, scores: [Int]${3:+, games: [Int]}) {
  claim if (old table).is_valid() { is_permutation(table.rows, (old table).rows) }

  table.$1((a, b) => $2)
}

fn main() {
  scores = Env.args().map(arg => arg.to_int() else 0)
  var table = nearsort.Table.new(List.filled_by(scores.size, player => player))
  rank(edit table, scores${3:+, $3})
  Console.print("{table.rows}")
}
END

  stet release
  test "$(out/main 20 30 20 10)" = "[1, 0, 2, 3]"
}

for call in turn settle; do
  release $call 'scores[a] > scores[b]'
  release $call 'scores[a] * games[b] > scores[b] * games[a]' 'scores.map(_ => 1)'
done
