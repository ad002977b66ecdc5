// A league table that was sorted yesterday, and has had two results since.
import nearsort

data Team { name: Text, points: Int }

fn is_ahead(a: Team, b: Team) -> Bool { a.points > b.points }

fn names(teams: [Team]) -> Text { teams.map(team => "{team.name} {team.points}").join(", ") }

fn main() {
  var teams = [
    ("Otters", 31),
    ("Herons", 29),
    ("Foxes", 28),
    ("Badgers", 26),
    ("Wrens", 22),
    ("Hares", 20),
    ("Newts", 19),
    ("Moles", 12),
  ].map(((name, points)) => Team { name, points })

  teams[3].points += 3
  teams[6].points += 3
  Console.print("Edited:   {names(teams)}")

  disorder = nearsort.measure(teams, is_ahead)
  Console.print("  {disorder.runs.total()} runs and {disorder.inversions} pairs out of order")
  Console.print("  the farthest move is {disorder.farthest_move.with_noun("place", "places")}")

  // A sort finds out for itself what's out of place. Ties stay in yesterday's order.
  table = nearsort.sorted(teams, is_ahead)
  Console.print("Sorted:   {names(table.items)}")
  Console.print("  {table.comparisons} comparisons")

  // A repair is told which rows changed.
  comparisons = nearsort.repair(edit teams, [3, 6], is_ahead)
  Console.print("Repaired: {names(teams)}")
  Console.print("  {comparisons} comparisons")
}
