#!/bin/sh
# Releases programs whose claims rely on the package's, so that those are proved again for a
# comparison that might panic. Each takes a minute or two. Run it from the package's top.
set -eu

package=$PWD
program=$(mktemp -d)
trap 'rm -rf "$program"' EXIT

stet new "$program" tool empty >/dev/null
cd "$program"
stet add "$package" local/nearsort

release() {
  cat >src/main.stet <<END
import local/nearsort

fn rank(edit table: nearsort.Table<Int>, scores: [Int]${3:+, games: [Int]}) {
  claim if (old table).is_valid() { is_permutation(table.rows, (old table).rows) }

  table.$1((a, b) => $2)
}

fn main() {
  scores = Env.args().map(arg => arg.to_int() else 0)
  var table = nearsort.Table.new(List.filled_by(scores.size, player => player))
  rank(edit table, scores${3:+, $3})
  Console.print("{table.rows}")
}
END

  stet release --fresh
  test "$(out/main 20 30 20 10)" = "[1, 0, 2, 3]"
}

for call in turn settle; do
  release $call 'scores[a] > scores[b]'
  release $call 'scores[a] * games[b] > scores[b] * games[a]' 'scores.map(_ => 1)'
done

# A repair rests on the same lemmas as a settling.
cat >src/main.stet <<'END'
import local/nearsort

fn rank(edit players: [Int], scores: [Int], games: [Int]) {
  claim is_permutation(players, old players)

  nearsort.repair(edit players, [0], (a, b) => scores[a] * games[b] > scores[b] * games[a])
}

fn main() {
  scores = Env.args().map(arg => arg.to_int() else 0)
  var players = List.filled_by(scores.size, player => player)
  rank(edit players, scores, scores.map(_ => 1))
  Console.print("{players}")
}
END

stet release --fresh
test "$(out/main 20 30 20 10)" = "[1, 0, 2, 3]"

# What's proved for any comparison mustn't rest on the proofs about order, which fail for one that
# might panic. So this relies on it for every call that moves items, with a comparison that might
# miss a key, divide by zero or overflow.
cat >src/main.stet <<'END'
import local/nearsort { Settled, Table }

data Record { score: Int, games: Int }

type Records = Map<Text, Record>

fn is_better(records: Records, a: Text, b: Text) -> Bool {
  100 * records[a].score / records[a].games > 100 * records[b].score / records[b].games
}

fn sort_list(edit names: [Text], records: Records) -> List<Text> {
  claim terminates
  claim is_permutation(names, old names) and is_permutation(result, names)

  nearsort.sort(edit names, (a, b) => is_better(records, a, b))
  nearsort.sorted(copy names, (a, b) => is_better(records, a, b)).items
}

fn sort_numbers(edit players: [Int], names: [Text], records: Records) {
  claim terminates
  claim is_permutation(players, old players)

  nearsort.sort_plain(edit players, (a, b) => is_better(records, names[a], names[b]))
}

fn repair_list(edit names: [Text], records: Records) {
  claim terminates
  claim is_permutation(names, old names)
  claim if fails { identical(names, old names) }

  nearsort.repair(edit names, [0], (a, b) => is_better(records, a, b))
}

spec fn is_kept(table: Table<Text>, earlier: Table<Text>, settled: Settled) -> Bool {
  table.is_valid()
    and is_permutation(table.rows, earlier.rows)
    and table.pending().all(is_pending => not is_pending)
    and settled.moves.turn(earlier.rows, table.rows)
}

fn settle_table(edit table: Table<Text>, records: Records) -> Settled {
  claim terminates
  claim if (old table).is_valid() { is_kept(table, old table, result) }

  table.settle((a, b) => is_better(records, a, b))
}

fn turn_table(edit table: Table<Text>, records: Records) -> Settled {
  claim terminates
  claim if (old table).is_valid() { is_kept(table, old table, result) }

  table.turn((a, b) => is_better(records, b, a))
}

fn main() {
  var records = Records()
  for at, arg in Env.args() { records["p{at}"] = Record { score: arg.to_int() else 0, games: 1 } }

  var names = records.keys(), table = Table.new(records.keys())
  var players = List.filled_by(names.size, player => player)
  sort_numbers(edit players, names, records)
  sorted = sort_list(edit names, records)
  repair_list(edit names, records)
  _ = settle_table(edit table, records)
  Console.print("{players} {names.join(" ")} {sorted == names} {table.rows == names}")
  _ = turn_table(edit table, records)
  Console.print(table.rows.join(" "))
}
END

stet release --fresh
test "$(out/main 20 30 20 10)" = "[1, 0, 2, 3] p1 p0 p2 p3 true true
p3 p0 p2 p1"
