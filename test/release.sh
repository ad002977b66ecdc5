#!/bin/sh
# Adds the package to a new program, as a user would, and releases that program.
set -eu

package=$PWD
program=$(mktemp -d)
trap 'rm -rf "$program"' EXIT

stet new "$program" tool empty >/dev/null
cd "$program"
stet add "$package" local/nearsort

# A proof that's done again for a user's comparison is slow, and may fail where the user can't mend
# it. The summary only counts the program's own claims, so it doesn't show such a proof. But with no
# cache, the long searches are saved in proofs/found/.
release() {
  summary=$(stet release --fresh 2>&1) || {
    echo "$summary"
    exit 1
  }

  if ! echo "$summary" | grep -q "^Proved  *$1," ||
    [ -n "$(ls proofs/found 2>/dev/null)" ]; then
    echo "$summary"
    echo "A user's release has to prove the package's claims. See the rules in NOTES.md."
    exit 1
  fi
}

# It makes every call, and nothing proves that the indexes in its comparison are in range. Like most
# programs, it has a claim, which isn't about sorting.
cat >src/main.stet <<'END'
import local/nearsort

fn make_each_call(players: [Int], before: fn(Int, Int) -> Bool) {
  var in_place = copy players, plain = copy players, repaired = copy players
  nearsort.sort(edit in_place, before)
  nearsort.sort_plain(edit plain, before)
  nearsort.repair(edit repaired, [0], before)
  Console.print("{in_place} {plain} {repaired} {nearsort.sorted(copy players, before).items}")

  runs = nearsort.count_runs(players, before)
  Console.print("{runs.total()} {nearsort.measure(players, before).inversions}")

  var table = nearsort.Table.new(copy players)
  table.settle(before)
  table.insert(0, table.remove(3))
  table.replace(1, 0)
  table.push(1)
  var column = copy table.rows
  moves = table.settle(before).moves
  moves.rearrange(edit column)
  Console.print("{column} {moves.destination(0)} {table.rows}")

  table.turn((a, b) => before(b, a))
  Console.print("{table.into_list()}")
}

fn score_of(points: Int) -> Int {
  claim result >= 0

  max(points, 0)
}

fn main() {
  scores = Env.args().map(arg => score_of(arg.to_int() else 0))
  make_each_call(List.filled_by(scores.size, player => player), (a, b) => scores[a] > scores[b])
}
END

release '1 claim'
test "$(out/main 20 30 20 10)" = "[1, 0, 2, 3] [1, 0, 2, 3] [1, 0, 2, 3] [1, 0, 2, 3]
2 1
[1, 0, 0, 2, 3] 4 [1, 0, 0, 2, 3]
[3, 0, 0, 2, 1]"

# The README's way to keep a claim apart from a turn.
sed -n '/^## In your own proofs/,/^```$/p' "$package/README.md" |
  sed '1,/^```stet$/d; $d' >src/main.stet
release '1 claim'
test "$(out/main 20 30 20 10)" = "[1, 0, 2, 3]"

# The same advice, for a record that has a claim, and for a claim about what a sort returns.
cat >src/main.stet <<'END'
import local/nearsort

type Edits { count: Int }
  claim @count >= 0

type Board { table: nearsort.Table<Int>, edits: Edits }

fn Board.turn(edit self, scores: [Int], games: [Int]) {
  @table.turn((a, b) => scores[a] * games[b] > scores[b] * games[a])
}

fn Board.new(take table: nearsort.Table<Int>) -> Board {
  Board { table, edits: Edits { count: 0 } }
}

fn cost_of(comparisons: Int) -> Int {
  claim result >= 0

  max(comparisons, 0)
}

fn main() {
  scores = Env.args().map(arg => arg.to_int() else 0)
  var players = List.filled_by(scores.size, player => player)
  var board = Board.new(nearsort.Table.new(players))
  board.turn(scores, scores.map(_ => 1))
  cost = cost_of(nearsort.sort(edit players, (a, b) => scores[a] > scores[b]))
  Console.print("{board.table.rows} {players} {cost > 0}")
}
END

release '2 claims'
test "$(out/main 20 30 20 10)" = "[1, 0, 2, 3] [1, 0, 2, 3] true"
